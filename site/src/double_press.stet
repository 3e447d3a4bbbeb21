// Drops a press that was aimed at something that has since gone, or been covered, because a dialog
// closed or opened. Stet does that for a double click on a button, but not on the bars or the
// chart.
import browser
import ./dialogs

const longest_gap = 500ms

// How far apart, in pixels, the presses of a double click or tap can be.
const mouse_slip = 10.0
const finger_slip = 40.0

// `open_dialogs` is how many there were as the press began.
data Press { pointer: Int, x: F64, y: F64, open_dialogs: Int }

// The latest press, if it counted. It may be canceled, or end where the page can't hear it.
var latest: Press? = none

// A press that has just been let go, and so could be the first of two. Only `remember` sets this.
var first_half: Press? = none

// The latest press is the rest of a double click or tap that closed a dialog, and was aimed at that
// dialog. This is known as it begins, so all of it is dropped.
var is_second_half = false

// A dialog closed or opened while the latest press was down. A tap clicks what's under the finger
// as it's let go, and that's no longer what it landed on, so its click is dropped.
var was_interrupted = false

// Hears each press before the element that it lands on does.
pub fn guard() {
  window.on_pointerdown(event => begin(event), capture: true)
  window.on_pointerup(event => finish(event), capture: true)
  window.on_mousedown(event => drop_if_unwanted(event), capture: true)
  window.on_click(event => drop_if_unwanted(event), capture: true)
}

fn begin(event: browser.PointerEvent) {
  press = Press {
    pointer: event.pointer_id,
    x: event.client_x,
    y: event.client_y,
    open_dialogs: dialogs.open_count(),
  }

  slip = if event.pointer_type == "mouse" { mouse_slip } else { finger_slip }
  @was_interrupted = false
  @is_second_half = @first_half is some(first)
    and press.open_dialogs < first.open_dialogs
    and (press.x - first.x).hypot(press.y - first.y) <= slip
  @latest = if @is_second_half { none } else { press }
  if @is_second_half { event.stop_propagation() }
}

fn finish(event: browser.PointerEvent) {
  press = copy @latest else return
  if press.pointer != event.pointer_id { return }
  if dialogs.open_count() == press.open_dialogs { remember(press) } else { @was_interrupted = true }
}

action remember(press: Press) {
  restart if running

  @first_half = press
  await sleep(longest_gap)
  @first_half = none
}

fn drop_if_unwanted(event: MouseEvent) {
  // A key's click has a count of zero, and is no part of a press.
  if (@is_second_half or @was_interrupted) and event.detail > 0 {
    event.prevent_default()
    event.stop_propagation()
  }
}
