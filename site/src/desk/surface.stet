// Something to draw on, which decides what each press means. A mouse or a pen draws from the moment
// that it's pressed. A finger draws if it sets off sideways, scrolls the page if it sets off up or
// down, and taps if it's let go before it has set off.
import browser
import ../dialogs

// A finger has set off once it's this many pixels from where it landed.
const tap_slip = 10.0

// A finger that has landed, and may yet tap, draw or scroll.
data Landing { at: PointerEvent, can_tap: Bool = true }

// All surfaces share this, so that a second finger on any of them interrupts the first.
var landing: Landing? = none

// A drag is `begin` where it was pressed, `draw` at each move, and `finish` unless it's canceled. A
// tap is a drag with no moves, and a scroll isn't reported at all.
pub view Surface(
  children: view(),
  on.begin: PointerEvent,
  on.draw: PointerEvent,
  on.finish: PointerEvent,
  ...div,
) {
  // The id of the pointer that's drawing.
  var drawing: Int? = none

  fn press(pointer: PointerEvent) {
    if pointer.button != 0 { return }
    @landing = none
    if not pointer.touch { return begin(pointer) }
    if is_first_finger(pointer) { @landing = Landing { at: pointer } }
  }

  fn slide(pointer: PointerEvent) {
    if landing_of(pointer) is some(landed) {
      (dx, dy) = (pointer.client_x - landed.at.client_x, pointer.client_y - landed.at.client_y)
      if dx.hypot(dy) < tap_slip { return }
      @landing = none
      if dx.abs() > dy.abs() { begin(landed.at) }
    }

    if @drawing == pointer.id { on.draw(pointer) }
  }

  fn let_go(pointer: PointerEvent) {
    if landing_of(pointer) is some(landed) and landed.can_tap { begin(landed.at) }
    if @drawing == pointer.id { on.finish(pointer) }
    forget(pointer)
  }

  fn begin(pointer: PointerEvent) {
    @drawing = pointer.id
    on.begin(pointer)
  }

  fn forget(pointer: PointerEvent) {
    @landing = none
    if @drawing == pointer.id { @drawing = none }
  }

  fn listen_for_scrolling(surface: HTMLElement) {
    // The browser decides for itself whether a finger scrolls, and may do so later than `slide`.
    surface.on_touchmove(
      touch => if @drawing is not none { touch.prevent_default() },
      passive: false,
    )

    // A touch can't be canceled if it has stopped a page that was still coasting, and that's no
    // tap.
    surface.on_touchstart(
      touch => if edit @landing is some(landed) { landed.can_tap = touch.cancelable },
      passive: false,
    )
  }

  <div
    on.mount={listen_for_scrolling(element)}
    on.pointerdown={press(event)}
    on.pointermove={slide(event)}
    on.pointerup={let_go(event)}
    on.pointercancel={forget(event)}
    ...
  >
    children()
  </div>
}

fn is_first_finger(pointer: PointerEvent) -> Bool {
  event_of(pointer.handle)?.as<browser.PointerEvent>()?.is_primary == true
}

// A dialog that has opened over a finger has interrupted it.
fn landing_of(pointer: PointerEvent) -> Landing? {
  if @landing?.at.id == pointer.id and dialogs.open_count() == 0 { @landing } else { none }
}
