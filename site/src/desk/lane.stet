// One setting's sixteen hours, as a row of bars that can be drawn on or moved by the arrow keys.
import browser
import ../dialogs
import ../rules/timetable { Hour, Setting, clock_time, hour_count }
import ../session
import ../words { setting_value, signed }

// A finger has set off once it's this many pixels from where it landed.
const tap_slip = 10.0

// A drag that's under way: its pointer, where in the window the lane's top was as it began, the
// hour that it last reached, and whether it has changed anything yet.
data Stroke { pointer: Int, top: F64, hour: Hour, has_changed: Bool = false }

// A finger that has landed on a lane, and may yet tap, draw or scroll.
data Landing { at: PointerEvent, can_tap: Bool = true }

// The lanes share this, so that a second finger on any of them interrupts the first.
var landing: Landing? = none

pub view Lane(setting: Setting, edit chosen: Hour) {
  var stroke: Stroke? = none

  fn land(pointer: PointerEvent) {
    if pointer.button != 0 { return }
    @landing = none
    if not pointer.touch { return begin(pointer) }
    if is_first_finger(pointer) { @landing = Landing { at: pointer } }
  }

  fn slide(pointer: PointerEvent) {
    if landing_of(pointer) is some(landed) {
      (dx, dy) = (pointer.client_x - landed.at.client_x, pointer.client_y - landed.at.client_y)
      if dx.hypot(dy) < tap_slip { return }
      @landing = none
      if dx.abs() > dy.abs() { begin(landed.at) }
    }

    draw(pointer)
  }

  fn lift(pointer: PointerEvent) {
    if landing_of(pointer) is some(landed) and landed.can_tap { begin(landed.at) }
    if @stroke?.pointer == pointer.id { focus_in_place(pointer, @chosen) }
    forget(pointer)
  }

  fn forget(pointer: PointerEvent) {
    @landing = none
    if @stroke?.pointer == pointer.id { @stroke = none }
  }

  fn begin(pointer: PointerEvent) {
    @stroke = Stroke {
      pointer: pointer.id,
      top: pointer.client_y - pointer.y,
      hour: hour_at(pointer),
    }

    draw(pointer)
  }

  // The browser decides for itself whether a finger scrolls, and may do so later than `slide`.
  fn listen_for_scrolling(lane: HTMLElement) {
    lane.on_touchmove(touch => if @stroke is not none { touch.prevent_default() }, passive: false)

    // A touch can't be canceled if it has stopped a page that was still coasting, and that's no
    // tap.
    lane.on_touchstart(
      touch => if edit @landing is some(landed) { landed.can_tap = touch.cancelable },
      passive: false,
    )
  }

  // A quick drag skips over hours, so this fills in all that lie since the last one.
  fn draw(pointer: PointerEvent) {
    last = copy @stroke else return
    if pointer.id != last.pointer { return }
    hour = hour_at(pointer)
    first = if hour > last.hour { last.hour + 1 } else { hour }
    final = if hour < last.hour { last.hour - 1 } else { hour }

    // Measuring from where the lane was keeps a level drag level, even if the page is scrolled.
    value = value_at(setting, (pointer.client_y - last.top) / pointer.height)
    var has_changed = last.has_changed
    for each_hour in first..=final {
      if session.set(setting, each_hour, value, is_continued: has_changed) { has_changed = true }
    }

    @stroke = Stroke { ..last, hour, has_changed }
    @chosen = hour
  }

  fn choose(hour: Int) {
    @chosen = hour.clamp(0, hour_count - 1)
    Window.focus("set-{setting.name}-{@chosen}")
  }

  fn press(key: KeyEvent, hour: Hour) {
    value = session.current.timetable.get(setting, hour)
    match key.key {
      "ArrowUp" => session.set(setting, hour, value + setting.step)
      "ArrowDown" => session.set(setting, hour, value - setting.step)
      "ArrowLeft" => choose(hour - 1)
      "ArrowRight" => choose(hour + 1)
      else => return
    }

    key.prevent_default()
  }

  <div
    class="hours lane {setting.name}"
    on.mount={listen_for_scrolling(element)}
    on.pointerdown={land(event)}
    on.pointermove={slide(event)}
    on.pointerup={lift(event)}
    on.pointercancel={forget(event)}
  >
    <div class="zero" style.bottom="{height_of(setting, 0)}%"></div>
    for hour in 0..hour_count {
      value = session.current.timetable.get(setting, hour)
      <div
        id="set-{setting.name}-{hour}"
        class="hour"
        class.chosen={hour == @chosen}
        class.booked={session.current.bookings().at(hour) is not none}
        role="slider"
        tabindex={if hour == @chosen { 0 } else { -1 }}
        aria-label="{setting.label} at {clock_time(hour * 60)}"
        aria-orientation="vertical"
        aria-valuemin={setting.lowest}
        aria-valuemax={setting.highest}
        aria-valuenow={value}
        aria-valuetext={setting_value(setting, value)}
        aria-readonly={hour < session.this_hour}
        on.keydown={press(event, hour)}
      >
        <div
          class="bar"
          class.paid={value < 0}
          style.bottom="{height_of(setting, min(value, 0))}%"
          style.top="{100.0 - height_of(setting, max(value, 0))}%"
        >
          <span>{signed(value)}</span>
        </div>
      </div>
    }
  </div>
}

fn is_first_finger(pointer: PointerEvent) -> Bool {
  event_of(pointer.handle)?.as<browser.PointerEvent>()?.is_primary == true
}

// `Window.focus` would scroll a bar that's near the window's edge away from the pointer.
fn focus_in_place(pointer: PointerEvent, hour: Hour) {
  lane = event_of(pointer.handle)?.current_target?.as<Element>() else return
  lane.query_selector_all(".hour")[hour].focus(prevent_scroll: true)
}

// A dialog that has opened over a finger has interrupted it.
fn landing_of(pointer: PointerEvent) -> Landing? {
  if @landing?.at.id == pointer.id and dialogs.open_count() == 0 { @landing } else { none }
}

// How far up the lane a value is, as a percentage.
fn height_of(setting: Setting, value: Int) -> F64 {
  F64(value - setting.lowest) * 100.0 / F64(setting.highest - setting.lowest)
}

fn hour_at(pointer: PointerEvent) -> Hour {
  (pointer.x / pointer.width * F64(hour_count)).floor().to_int_clamped(0, hour_count - 1)
}

// `depth` is 0 at the top of the lane, and 1 at the bottom.
fn value_at(setting: Setting, depth: F64) -> Int {
  steps = (setting.highest - setting.lowest) / setting.step
  nearest = ((1.0 - depth) * F64(steps)).round().to_int_clamped(0, steps)
  setting.lowest + nearest * setting.step
}
