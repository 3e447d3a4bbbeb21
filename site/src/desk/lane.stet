// One setting's sixteen hours, as a row of bars that can be drawn on or moved by the arrow keys.
import browser
import ../rules/timetable { Hour, Setting, clock_time, hour_count }
import ../session
import ../words { setting_value, signed }
import ./stroke { Stroke }
import ./surface { Surface }

pub view Lane(setting: Setting, edit chosen: Hour) {
  var latest: Stroke? = none

  fn begin(pointer: PointerEvent) {
    @latest = Stroke(setting, pointer)
    draw(pointer)
  }

  fn draw(pointer: PointerEvent) {
    var drawn = copy @latest else return
    drawn.draw_to(pointer)
    @chosen = drawn.hour
    @latest = drawn
  }

  <Surface
    class="hours lane {setting.name}"
    on.begin={begin(value)}
    on.draw={draw(value)}
    on.finish={focus_in_place(value, @chosen)}
  >
    <div class="zero" style.bottom="{height_of(setting, 0)}%"></div>
    <Bars setting={setting} chosen={edit @chosen}/>
  </Surface>
}

// Only the chosen hour is a stop for Tab, and the arrow keys reach the others.
// The bars share one view, since a view for each makes a drag measurably slower.
view Bars(setting: Setting, edit chosen: Hour) {
  fn choose(wanted: Int) {
    @chosen = wanted.clamp(0, hour_count - 1)
    Window.focus("set-{setting.name}-{@chosen}")
  }

  fn press(key: KeyEvent, hour: Hour) {
    value = session.current.timetable.get(setting, hour)
    match key.key {
      "ArrowUp" => session.set(setting, hour, value + setting.step)
      "ArrowDown" => session.set(setting, hour, value - setting.step)
      "ArrowLeft" => choose(hour - 1)
      "ArrowRight" => choose(hour + 1)
      else => return
    }

    key.prevent_default()
  }

  for hour in 0..hour_count {
    value = session.current.timetable.get(setting, hour)
    <div
      id="set-{setting.name}-{hour}"
      class="hour"
      class.chosen={hour == @chosen}
      class.booked={session.bookings.at(hour) is not none}
      role="slider"
      tabindex={if hour == @chosen { 0 } else { -1 }}
      aria-label="{setting.label} at {clock_time(hour * 60)}"
      aria-orientation="vertical"
      aria-valuemin={setting.lowest}
      aria-valuemax={setting.highest}
      aria-valuenow={value}
      aria-valuetext={setting_value(setting, value)}
      aria-readonly={hour < session.this_hour}
      on.keydown={press(event, hour)}
    >
      <div
        class="bar"
        class.paid={value < 0}
        style.bottom="{height_of(setting, min(value, 0))}%"
        style.top="{100.0 - height_of(setting, max(value, 0))}%"
      >
        <span>{signed(value)}</span>
      </div>
    </div>
  }
}

// `Window.focus` would scroll a bar that's near the window's edge away from the pointer.
fn focus_in_place(pointer: PointerEvent, hour: Hour) {
  lane = event_of(pointer.handle)?.current_target?.as<Element>() else return
  lane.query_selector_all(".hour")[hour].focus(prevent_scroll: true)
}

// How far up the lane a value is, as a percentage.
fn height_of(setting: Setting, value: Int) -> F64 {
  F64(value - setting.lowest) * 100.0 / F64(setting.highest - setting.lowest)
}
