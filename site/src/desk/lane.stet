// One setting's sixteen hours, as a row of bars that can be drawn on or moved by the arrow keys.
import ../rules/timetable { Hour, Setting, clock_time, hour_count }
import ../session
import ../words { cents, signed }

// A drag that's under way: its pointer, the hour that it last reached, and whether it has changed
// anything yet.
data Stroke { pointer: Int, hour: Hour, has_changed: Bool = false }

pub fn describe(setting: Setting, value: Int) -> Text {
  if setting == :trips { "{value}" } else { cents(value) }
}

pub view Lane(setting: Setting, edit chosen: Hour) {
  var stroke: Stroke? = none

  // A quick drag skips over hours, so this fills in all that lie since the last one.
  fn draw(pointer: PointerEvent) {
    last = copy @stroke else return
    if pointer.id != last.pointer { return }
    hour = hour_at(pointer)
    first = if hour > last.hour { last.hour + 1 } else { hour }
    final = if hour < last.hour { last.hour - 1 } else { hour }
    var has_changed = last.has_changed
    for each_hour in first..=final {
      if session.set(setting, each_hour, value_at(setting, pointer), is_continued: has_changed) {
        has_changed = true
      }
    }

    @stroke = Stroke { ..last, hour, has_changed }
    @chosen = hour
  }

  fn choose(hour: Int) {
    @chosen = hour.clamp(0, hour_count - 1)
    Window.focus("set-{setting.name}-{@chosen}")
  }

  fn press(key: KeyEvent, hour: Hour) {
    value = session.current.timetable.get(setting, hour)
    match key.key {
      "ArrowUp" => session.set(setting, hour, value + setting.step)
      "ArrowDown" => session.set(setting, hour, value - setting.step)
      "ArrowLeft" => choose(hour - 1)
      "ArrowRight" => choose(hour + 1)
      else => return
    }

    key.prevent_default()
  }

  <div
    class="hours lane {setting.name}"
    on.pointerdown={
      if event.button != 0 { return }
      @stroke = Stroke { pointer: event.id, hour: hour_at(event) }
      draw(event)
    }
    on.pointermove={draw(event)}
    on.pointerup={
      if @stroke is not none { choose(@chosen) }
      @stroke = none
    }
    on.pointercancel={@stroke = none}
  >
    <div class="zero" style.bottom="{height_of(setting, 0)}%"></div>
    for hour in 0..hour_count {
      value = session.current.timetable.get(setting, hour)
      <div
        id="set-{setting.name}-{hour}"
        class="hour"
        class.chosen={hour == @chosen}
        class.booked={session.current.bookings().at(hour) is not none}
        role="slider"
        tabindex={if hour == @chosen { 0 } else { -1 }}
        aria-label="{setting.label} at {clock_time(hour * 60)}"
        aria-orientation="vertical"
        aria-valuemin={setting.lowest}
        aria-valuemax={setting.highest}
        aria-valuenow={value}
        aria-valuetext={describe(setting, value)}
        aria-readonly={hour < session.this_hour}
        on.keydown={press(event, hour)}
      >
        <div
          class="bar"
          class.paid={value < 0}
          style.bottom="{height_of(setting, min(value, 0))}%"
          style.top="{100.0 - height_of(setting, max(value, 0))}%"
        >
          <span>{signed(value)}</span>
        </div>
      </div>
    }
  </div>
}

// How far up the lane a value is, as a percentage.
fn height_of(setting: Setting, value: Int) -> F64 {
  F64(value - setting.lowest) * 100.0 / F64(setting.highest - setting.lowest)
}

fn hour_at(pointer: PointerEvent) -> Hour {
  (pointer.x / pointer.width * F64(hour_count)).floor().to_int_clamped(0, hour_count - 1)
}

fn value_at(setting: Setting, pointer: PointerEvent) -> Int {
  steps = (setting.highest - setting.lowest) / setting.step
  nearest = ((1.0 - pointer.y / pointer.height) * F64(steps)).round().to_int_clamped(0, steps)
  setting.lowest + nearest * setting.step
}
