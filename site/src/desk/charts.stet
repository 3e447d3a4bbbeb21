// What the timetable leads to: the weight that goes each way, and the water that's left.
import ../rules/balance { bucket_kg }
import ../rules/day { Day }
import ../rules/report { Flow, Report, Tally }
import ../rules/timetable { Hour, closing_minute }

// The reservoir's level is plotted this many minutes apart.
const sample_minutes = 5

pub view WeightChart(report: Report, edit chosen: Hour) {
  live tallest_kg = max(report.hours.map(heaviest_kg).max() else 0, 1)

  <div class="caption">
    <h3>"Weight on the cable"</h3>
    <small class="key down">"Down"</small>
    <small class="key up">"Up"</small>
    if report.whole_day.cargo_kg() > 0 { <small class="key cargo">"Loads"</small> }
    <small class="key water">"Water"</small>
    <small class="key walked">"Lost to the stairs"</small>
  </div>
  <div class="hours weights" role="img" aria-label="The weight that goes down and up in each hour">
    for hour, tally in report.hours key hour {
      // The buttons of the axis choose an hour too, and can be reached by the keyboard.
      <div
        role="presentation"
        class="pair"
        class.chosen={hour == @chosen}
        on.click={@chosen = hour}
      >
        <Stack class="down" flow={tally.going(:down)} buckets={tally.poured} full_kg={@tallest_kg}/>
        <Stack
          class="up"
          flow={tally.going(:up)}
          cargo_kg={tally.cargo_kg()}
          buckets={tally.returned}
          full_kg={@tallest_kg}
        />
      </div>
    }
  </div>
}

fn heaviest_kg(tally: Tally) -> Int {
  (down, up) = (tally.going(:down), tally.going(:up))
  max(
    down.rode_kg + down.walked_kg + tally.poured * bucket_kg,
    up.rode_kg + tally.cargo_kg() + up.walked_kg + tally.returned * bucket_kg,
  )
}

view Stack(flow: Flow, buckets: Int, full_kg: Int, cargo_kg: Int = 0, ...div) {
  <div class="weight" ...>
    <div class="rode" style.height="{percent(flow.rode_kg, full_kg)}%"></div>
    <div class="cargo" style.height="{percent(cargo_kg, full_kg)}%"></div>
    <div class="water" style.height="{percent(buckets * bucket_kg, full_kg)}%"></div>
    <div class="walked" style.height="{percent(flow.walked_kg, full_kg)}%"></div>
  </div>
}

fn percent(part: Int, whole: Int) -> F64 { (F64(part) * 100.0 / F64(whole)).round_to(1) }

pub view WaterChart(day: Day, report: Report) {
  <div class="caption">
    <h3>"Reservoir"</h3>
    <small class="water-summary">
      "Opens with {day.water.at_dawn} of {day.water.capacity} buckets, and closes with {day.water.level}."
    </small>
    if report.whole_day.shortages.has(:water) {
      <small class="key dry">"Too little to lift everyone"</small>
    }
  </div>
  <div class="levels">
    <div class="hours">
      for hour, tally in report.hours key hour {
        <div class.dry={tally.shortages.has(:water)}></div>
      }
    </div>
    <svg
      viewBox="0 0 {closing_minute} {day.water.capacity}"
      preserveAspectRatio="none"
      role="img"
      aria-label="The reservoir's level through the day"
    >
      <path d={outline(day)}/>
    </svg>
  </div>
}

fn outline(day: Day) -> Text {
  floor = day.water.capacity
  var path = "M0 {floor}V{floor - day.water.at_dawn}"
  for minute in sample_minutes..=day.levels.size by sample_minutes {
    path.add("L{minute} {floor - day.levels[minute - 1]}")
  }

  path + "V{floor}z"
}
