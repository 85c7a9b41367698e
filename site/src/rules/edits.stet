// What a form saves for one of its fields. Unless that was edited, it's left as it's now saved,
// since another tab may have changed it while the form was open.
pub fn merged<T: Equal + Copy>(original: T, typed: T, latest: T) -> T {
  if typed == original { latest } else { typed }
}

// The same for each row of a form.
pub fn merged_rows<T: Equal + Copy>(original: [T], typed: [T], latest: [T]) -> List<T> {
  require original.size == typed.size and typed.size == latest.size

  List.filled_by(typed.size, row => merged(original[row], typed[row], latest[row]))
}
