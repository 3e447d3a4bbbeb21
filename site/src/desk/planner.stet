// The timetable's tab, where the day is planned.
import icons { Icon }
import widgets/toasts
import ../rules/timetable { Hour, Setting, clock_time, hour_count, opening_hour }
import ../session
import ./charts { WaterChart, WeightChart }
import ./harbor { CargoForecast, Offers }
import ./hour_card { HourCard }
import ./lane { Lane }

var chosen: Hour = 0

table hint(setting: Setting) -> Str {
  :down_fare => "Drag across the bars. Below the line, you pay them."
  :up_fare   => "In cents, for each person or cart."
  :trips     => "More trips mean shorter waits, but each costs 30¢."
}

fn keep_as_usual() {
  if session.keep_as_usual() { toasts.show("Kept as your usual timetable.", kind: :success) }
}

// How much of the planner lies above the foot of the window.
fn height_in_sight(press: PointerEvent) -> F64 {
  min(press.height, press.y + F64(Window.size().1) - press.client_y)
}

pub view Planner() {
  // What's under the bars changes height as they're drawn on. If that left the page too short for
  // how far it's scrolled, it would scroll back, and take the bars with it.
  var least_height = 0.0

  <Offers/>
  <div class="usual">
    <button class="small" disabled={not session.can_keep} on.click={keep_as_usual()}>
      "Keep as usual"
    </button>
    <button class="small" disabled={not session.can_go_back} on.click={session.back_to_usual()}>
      "Back to usual"
    </button>
  </div>
  <div
    class="planner"
    style.min-height="{@least_height}px"
    on.pointerdown={@least_height = height_in_sight(event)}
  >
    <div class="history">
      <button
        class="ghost icon small"
        aria-label="Undo"
        disabled={not session.can_undo}
        on.click={session.undo_edit()}
      >
        <Icon name={icons.undo_2}/>
      </button>
      <button
        class="ghost icon small"
        aria-label="Redo"
        disabled={not session.can_redo}
        on.click={session.redo_edit()}
      >
        <Icon name={icons.redo_2}/>
      </button>
    </div>
    for setting in Setting.all {
      <section>
        <div class="caption"><h3>{setting.label}</h3><small>{hint(setting)}</small></div>
        <Lane setting={setting} chosen={edit @chosen}/>
      </section>
    }
    <div class="hours axis">
      for hour in 0..hour_count {
        <button
          class="plain"
          class.now={session.has_opened and hour == session.this_hour}
          aria-label="Look at {clock_time(hour * 60)}"
          aria-pressed={hour == @chosen}
          on.click={@chosen = hour}
        >
          "{opening_hour + hour}"
        </button>
      }
    </div>
    <CargoForecast/>
    <section><WeightChart report={session.forecast} chosen={edit @chosen}/></section>
    <section><WaterChart day={session.rehearsal} report={session.forecast}/></section>
    <HourCard hour={@chosen}/>
  </div>
}
