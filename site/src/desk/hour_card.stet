// One hour up close: its settings, and what each crowd makes of them.
import icons { Icon }
import ../rules/crowds { Crowd }
import ../rules/report { Flow }
import ../rules/timetable { Direction, Hour, Setting, clock_time }
import ../session
import ../words { buckets, cents, dollars, kilograms, setting_value, signed }

pub view HourCard(hour: Hour) {
  live tally = session.forecast.hours[hour]

  <section class="hour-card">
    <header>
      <h3>"{clock_time(hour * 60)} to {clock_time(hour * 60 + 60)}"</h3>
      <small>
        "{buckets(@tally.poured)} poured, "
        if @tally.returned > 0 { "{@tally.returned} brought back, " }
        "{dollars(@tally.profit())} profit"
      </small>
      <Stepper setting={:trips} hour={hour}/>
    </header>
    <Side direction={:down} setting={:down_fare} hour={hour}/>
    <Side direction={:up} setting={:up_fare} hour={hour}/>
  </section>
}

view Side(direction: Direction, setting: Setting, hour: Hour) {
  live tally = session.forecast.hours[hour]

  <div class="side {direction.name}">
    <Stepper setting={setting} hour={hour}/>
    <ul>
      for crowd in Crowd.all if crowd.direction == direction and @tally.of(crowd) != Flow {} {
        <CrowdRow crowd={crowd} flow={@tally.of(crowd)}/>
      }
    </ul>
    if @tally.going(direction) == Flow {} {
      <p class="muted">"Nobody is going {direction.name} in this hour."</p>
    }
  </div>
}

view CrowdRow(crowd: Crowd, flow: Flow) {
  live limits = session.town.limits(crowd)

  <li class="crowd-{crowd.name}">
    <span class="name">{crowd.label}</span>
    <span class="share">"{flow.rode} of {flow.rode + flow.walked} ride"</span>
    <small>"About {kilograms(crowd.kg)}, limits {signed(@limits.0)} to {cents(@limits.1)}"</small>
  </li>
}

view Stepper(setting: Setting, hour: Hour) {
  live value = session.current.timetable.get(setting, hour)
  live is_past = hour < session.this_hour

  <div class="stepper">
    <span>{setting.label}</span>
    <button
      class="icon small"
      aria-label="{setting.label}: less"
      disabled={@is_past or @value <= setting.lowest}
      on.click={session.set(setting, hour, @value - setting.step)}
    >
      <Icon name={icons.minus}/>
    </button>
    <strong>{setting_value(setting, @value)}</strong>
    <button
      class="icon small"
      aria-label="{setting.label}: more"
      disabled={@is_past or @value >= setting.highest}
      on.click={session.set(setting, hour, @value + setting.step)}
    >
      <Icon name={icons.plus}/>
    </button>
  </div>
}
