// The day's books, which are shown at closing time.
import widgets/dialog
import ../rules/cargo { Cargo }
import ../rules/charter { Goal }
import ../rules/report { Report }
import ../rules/timetable { clock_time }
import ../rules/weather { DayNumber, weather_on }
import ../session { Evening }
import ../words { buckets, dollars }
import ./masthead { WeatherIcon }

pub view EveningReport(evening: Evening) {
  live figures = Report(session.today).whole_day
  live tomorrow = weather_on(evening.morning.day_number + 1)
  live is_finale = not evening.goals.is_empty()
    and Goal.all.all(goal => evening.morning.goals_met.has(goal) or evening.goals.has(goal))

  // Next morning takes the focus so that Enter presses it, which scrolls the books to their foot.
  task open_at_top { Window.scroll("evening", 0, 0) }

  <dialog.AlertDialog
    id="evening"
    class="evening"
    aria-label="The day's books"
    on.close={session.back_to_morning()}
  >
    <h2>"Day {evening.morning.day_number} is done"</h2>
    if @is_finale { <Finale days={evening.morning.day_number}/> }
    <dl>
      <Line label="Rode" amount={@figures.rode().with_commas()}/>
      <Line label="Took the stairs" amount={@figures.walked().with_commas()}/>
      <Line label="Water poured" amount={buckets(@figures.poured)}/>
      if @figures.returned > 0 {
        <Line label="Water brought back" amount={buckets(@figures.returned)}/>
      }
      <Line label="Balance" amount="{@figures.balance()}%"/>
    </dl>
    <dl>
      <Line label="Fares, less what you paid riders" amount={dollars(@figures.fares)}/>
      if @figures.fees() > 0 {
        <Line label="Fees for loads carried" amount={dollars(@figures.fees())}/>
      }
      if @figures.forfeits() > 0 {
        <Line label="Forfeits for loads left" amount={dollars(-@figures.forfeits())}/>
      }
      <Line
        label="Running {@figures.trips.with_noun("trip", "trips")}"
        amount={dollars(-@figures.running_costs())}
      />
      <Line class="total" label="Profit" amount={dollars(@figures.profit())}/>
    </dl>
    for goal in evening.goals {
      <p class="alert success">"{goal.title}: done! The council grants you ${goal.dollars}."</p>
    }
    <p class="tomorrow">
      <WeatherIcon weather={@tomorrow}/>
      "Tomorrow: {@tomorrow.label}. The spring will give {buckets(@tomorrow.spring)} an hour."
    </p>
    <p class="tomorrow">"Tomorrow’s loads: {offers_on(evening.morning.day_number + 1)}."</p>
    <button class="primary" autofocus on.click={session.back_to_morning()}>"Next morning"</button>
  </dialog.AlertDialog>
}

fn offers_on(day: DayNumber) -> Text {
  Cargo.all
    .map(cargo => "{cargo.label.lower_ascii()} at {clock_time(cargo.hour_on(day) * 60)}")
    .join(", ")
}

view Finale(days: Int) {
  <div class="finale">
    <svg viewBox="0 0 300 34" aria-hidden="true">
      for i in 0..15 {
        <path class="flag-{i % 3}" d="M{i * 20 + 1} {i * (14 - i) / 4}h18l-9 20z"/>
      }
    </svg>
    <h3>"Downhill pays for uphill"</h3>
    <p>
      "The bread and the sightseers all but lift each other, and the town can’t remember how it "
      "managed with stairs. You met every goal in {days.with_noun("day", "days")}."
    </p>
  </div>
}

view Line(label: Str, amount: Str, ...div) {<div ...><dt>{label}</dt><dd>{amount}</dd></div>}
