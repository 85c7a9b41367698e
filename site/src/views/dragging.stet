// Follows the pointer during a drag, to tell whether the card has left the board.
import browser
import page
import extra/sortable
import ../rules/ticket { Ticket }

// `selector` finds the board's element, which has to call `listen` as it's mounted.
pub helper drag_watch(board: sortable.board<Ticket, Int>, selector: Str) {
  // Whether a card is held outside the board. The sortable board would give it to the nearest list.
  pub var is_outside = false

  // A drag keeps this height, or the card's gap would move the board's edge past the pointer.
  pub var held_height: F64? = none

  // These capture, so as to hear the pointer before the sortable board acts on it.
  pub fn listen() {
    window.on_pointermove(it => follow(it), capture: true)
    window.on_pointerup(it => if board.holding is not none { follow(it) }, capture: true)
  }

  fn follow(pointer: browser.PointerEvent) {
    if not board.is_pressed { return }
    edges = page.rect(selector) else return
    @held_height = @held_height else edges.height
    @is_outside = not is_showing_at(edges, pointer.client_x, pointer.client_y)
  }

  task end_drag {
    run while not board.is_pressed

    (@is_outside, @held_height) = (false, none)
  }
}

// Whether a point is on a part of the box that's in the window.
fn is_showing_at(box: page.Rect, x: F64, y: F64) -> Bool {
  (width, height) = Window.size()
  max(box.x, 0.0) <= x <= min(box.x + box.width, F64(width))
    and max(box.y, 0.0) <= y <= min(box.y + box.height, F64(height))
}
