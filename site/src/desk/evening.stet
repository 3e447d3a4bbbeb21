// The day's books, which are shown at closing time.
import widgets/dialog
import ../rules/report { Report }
import ../rules/weather { weather_on }
import ../session { Evening }
import ../words { buckets, dollars }
import ./masthead { WeatherIcon }

pub view EveningReport(evening: Evening) {
  live figures = Report(session.today).whole_day
  live tomorrow = weather_on(evening.morning.day_number + 1)

  <dialog.AlertDialog
    class="evening"
    aria-label="The day's books"
    on.close={session.back_to_morning()}
  >
    <h2>"Day {evening.morning.day_number} is done"</h2>
    <dl>
      <Line label="Rode" amount={@figures.rode().with_commas()}/>
      <Line label="Took the stairs" amount={@figures.walked().with_commas()}/>
      <Line label="Water poured" amount={buckets(@figures.poured)}/>
      if @figures.returned > 0 {
        <Line label="Water brought back" amount={buckets(@figures.returned)}/>
      }
      <Line label="Balance" amount="{@figures.balance()}%"/>
    </dl>
    <dl>
      <Line label="Fares, less what you paid riders" amount={dollars(@figures.fares)}/>
      <Line
        label="Running {@figures.trips.with_noun("trip", "trips")}"
        amount={dollars(-@figures.running_costs())}
      />
      <Line class="total" label="Profit" amount={dollars(@figures.profit())}/>
    </dl>
    for goal in evening.goals {
      <p class="alert success">"{goal.title}: done! The council grants you ${goal.dollars}."</p>
    }
    <p class="tomorrow">
      <WeatherIcon weather={@tomorrow}/>
      "Tomorrow: {@tomorrow.label}. The spring will give {buckets(@tomorrow.spring)} an hour."
    </p>
    <button class="primary" autofocus on.click={session.back_to_morning()}>"Next morning"</button>
  </dialog.AlertDialog>
}

view Line(label: Str, amount: Str, ...div) {<div ...><dt>{label}</dt><dd>{amount}</dd></div>}
