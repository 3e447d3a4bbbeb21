// Drops the rest of a double click or tap whose first press closed a dialog, since it was aimed at
// the dialog. Stet does that for a button that was beneath, but not for the bars or the chart. Also
// drops the rest of a press that was down as a dialog closed or opened.
import browser

const longest_gap = 500ms

// How far apart, in pixels, the presses of a double click or tap can be.
const mouse_slip = 10.0
const finger_slip = 40.0

// `dialogs` is how many were open as the press began.
data Press { pointer: Int, x: F64, y: F64, dialogs: Int }

// The latest press, if it counted. It may be canceled, or end where the page can't hear it.
var latest: Press? = none

// A press that has just been let go, and so could be the first of two. Only `remember` sets this.
var first_half: Press? = none
var is_dropping = false

// Hears each press before the element that it lands on does.
pub fn guard() {
  window.on_pointerdown(event => begin(event), capture: true)
  window.on_pointerup(event => lift(event), capture: true)
  window.on_mousedown(event => drop_if_unwanted(event), capture: true)
  window.on_click(event => drop_if_unwanted(event), capture: true)
}

fn open_dialogs() -> Int { Window.find("dialog[open]", "open").size }

fn begin(event: browser.PointerEvent) {
  dialogs = open_dialogs()
  slip = if event.pointer_type == "mouse" { mouse_slip } else { finger_slip }
  @is_dropping = @first_half is some(first)
    and dialogs < first.dialogs
    and (event.client_x - first.x).hypot(event.client_y - first.y) <= slip
  if @is_dropping {
    @latest = none
    return event.stop_propagation()
  }

  @latest = Press { pointer: event.pointer_id, x: event.client_x, y: event.client_y, dialogs }
}

fn lift(event: browser.PointerEvent) {
  press = copy @latest else return
  if press.pointer != event.pointer_id { return }

  // A tap clicks what's under the finger as it lifts, which may not be what it landed on.
  if open_dialogs() == press.dialogs { remember(press) } else { @is_dropping = true }
}

action remember(press: Press) {
  restart if running

  @first_half = press
  await sleep(longest_gap)
  @first_half = none
}

fn drop_if_unwanted(event: MouseEvent) {
  // A key's click has a count of zero, and is no part of a press.
  if @is_dropping and event.detail > 0 {
    event.prevent_default()
    event.stop_propagation()
  }
}
