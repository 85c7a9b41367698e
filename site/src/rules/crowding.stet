// Lays out pins along a line, so that none hides another.

// Neighboring spots take turns among these rows.
pub const pin_rows = 3

// A place on the line, with its own pin and then any that have to share it.
pub data Spot<T> { place: Int, pins: List<T> }

// Gives each pin a spot of its own if the next row has room, and otherwise adds it to the last
// spot.
pub fn spots_for<T: Owned + Copy + Equal>(
  pins: [T],
  width: Size,
  place_of: fn(T) -> Int,
) -> List<Spot<T>> {
  claim result.flat_map(spot => spot.pins) == pins
  claim every i in pin_rows..result.size { result[i - pin_rows].place + width <= result[i].place }

  var spots = List<Spot<T>>()
  for index, pin in pins {
    invariant spots.flat_map(spot => spot.pins) == pins[..index]

    place = place_of(pin)
    if spots.size >= pin_rows and place < spots[spots.size - pin_rows].place + width {
      spots[spots.size - 1].pins.push(pin)
    } else {
      spots.push(Spot { place, pins: [pin] })
    }
  }

  spots
}

expect spots_for([0, 0, 5, 9, 10, 10, 14, 15], 10, it => it).map(it => it.pins.size)
  == [1, 1, 2, 1, 2, 1]
