// The town's tab, which shows when each crowd travels today, and how much of that is habit.
import ../rules/crowds { Crowd }
import ../rules/habits { Habits }
import ../rules/timetable { Direction, clock_time, hour_count, opening_hour }
import ../rules/town { Town }
import ../session

// The bars are one stop for the Tab key, and the arrow keys move it among them.
var tab_stop: (Crowd, Int) = (:bread, 0)

fn press(key: KeyEvent, crowd: Crowd, hour: Int) {
  (across, down) = match key.key {
    "ArrowLeft" => (-1, 0)
    "ArrowRight" => (1, 0)
    "ArrowUp" => (0, -1)
    "ArrowDown" => (0, 1)
    else => return
  }

  row = Crowd.all[(Int(crowd) + down).clamp(0, Crowd.all.size - 1)]
  Window.focus("town-{row.name}-{(hour + across).clamp(0, hour_count - 1)}")
  key.prevent_default()
}

pub view Census() {
  live busiest = Crowd.all.flat_map(crowd => turnouts(session.town, crowd)).max() else 0

  <div class="census">
    <p>
      "The railway has "
      <strong class="regulars">
        {session.town.habits.total_regulars().with_noun("regular", "regulars")}
      </strong>
      ". Each ride builds a habit for its hour, and a little for the hours on either side. A habit "
      "fades when nobody rides. Below, pale bars are the usual crowd, and solid ones are regulars."
    </p>
    for direction in Direction.all {
      <section>
        <div class="row-of-hours axis">
          <h3>"Going {direction.name}"</h3>
          <div class="hours">
            for hour in 0..hour_count { <small>"{opening_hour + hour}"</small> }
          </div>
        </div>
        for crowd in Crowd.all if crowd.direction == direction {
          <CrowdHours crowd={crowd} busiest={max(@busiest, 1)}/>
        }
      </section>
    }
  </div>
}

fn turnouts(town: Town, crowd: Crowd) -> List<Int> {
  List.filled_by(hour_count, hour => town.turnout(crowd, hour))
}

view CrowdHours(crowd: Crowd, busiest: Int) {
  live everyone = turnouts(session.town, crowd)
  live usual = turnouts(Town { ..session.town, habits: Habits() }, crowd)

  <div class="row-of-hours crowd-{crowd.name}">
    <div class="label"><span>{crowd.label}</span><small>"{@everyone.sum()} today"</small></div>
    <div class="hours bars">
      for hour in 0..hour_count {
        regulars = @everyone[hour] - @usual[hour]
        words = "{clock_time(hour * 60)}: {@usual[hour]} as usual, and {regulars} by habit"
        <div
          id="town-{crowd.name}-{hour}"
          class="hour"
          role="img"
          tabindex={if @tab_stop == (crowd, hour) { 0 } else { -1 }}
          aria-label={words}
          data-tip={words}
          on.focus={@tab_stop = (crowd, hour)}
          on.keydown={press(event, crowd, hour)}
        >
          <div class="usual" style.height="{@usual[hour] * 100 / busiest}%"></div>
          <div class="habit" style.height="{regulars * 100 / busiest}%"></div>
        </div>
      }
    </div>
  </div>
}
