// Drops the rest of a double click or tap whose first press closed a dialog, since it was aimed at
// the dialog. Stet does that for a button that was beneath, but not for the bars or the chart.
import browser

const longest_gap = 500ms

// How far apart, in pixels, the presses of a double click or tap can be.
const mouse_slip = 10.0
const finger_slip = 40.0

// `dialogs` is how many were open as the press began.
data Press { x: F64, y: F64, dialogs: Int }

// The latest press that counted, for as long as it could be the first of two.
var latest: Press? = none
var is_dropping = false

// Hears each press in `root` before the element that it lands on does.
pub fn guard(root: HTMLElement) {
  root.on_pointerdown(event => begin(event), capture: true)
  root.on_pointerup(_ => if not @is_dropping { forget_soon() }, capture: true)
  root.on_mousedown(event => drop_if_unwanted(event), capture: true)
  root.on_click(event => drop_if_unwanted(event), capture: true)
}

fn begin(event: browser.PointerEvent) {
  dialogs = Window.find("dialog[open]", "open").size
  slip = if event.pointer_type == "mouse" { mouse_slip } else { finger_slip }
  @is_dropping = @latest is some(first)
    and dialogs < first.dialogs
    and (event.client_x - first.x).hypot(event.client_y - first.y) <= slip
  if @is_dropping { return event.stop_propagation() }
  forget_soon.stop()
  @latest = Press { x: event.client_x, y: event.client_y, dialogs }
}

action forget_soon() {
  restart if running

  await sleep(longest_gap)
  @latest = none
}

fn drop_if_unwanted(event: MouseEvent) {
  // A key's click has a count of zero, and is no part of a press.
  if @is_dropping and event.detail > 0 {
    event.prevent_default()
    event.stop_propagation()
  }
}
