import ./unsaved { UnsavedWork }

// The foot of a settings form.
pub view SaveButton(label: Str, problem: Text?, is_changed: Bool) {
  if problem is some(text) { <p class="alert danger" role="alert">{text}</p> }
  <footer>
    if is_changed { <span class="warning">"Not saved yet"</span><UnsavedWork/> }
    <button disabled={problem is not none or not is_changed}>{label}</button>
  </footer>
}
