// The harbor's heavy loads: today's offers, and what will become of those that are booked.
import icons { Icon }
import ../rules/cargo { Cargo }
import ../rules/day { Day }
import ../rules/timetable { clock_time, hour_count }
import ../session
import ../words { buckets, kilograms, run_so_far }

pub view Offers() {
  <section class="offers">
    <div class="caption">
      <h3>"Heavy loads"</h3>
      <small>
        if session.has_opened {
          "Booking has closed for today."
        } else {
          "Book before you open the line."
        }
      </small>
      if session.current.run > 0 {
        <small class="run">{run_so_far(session.current.run)}</small>
      }
    </div>
    <ul>
      for cargo in Cargo.all { <Offer cargo={cargo}/> }
    </ul>
  </section>
}

view Offer(cargo: Cargo) {
  live is_booked = session.bookings.cargoes.has(cargo)
  live verb = if @is_booked { "Cancel" } else { "Book" }

  <li class.booked={@is_booked}>
    <strong>
      <CargoIcon cargo={cargo}/>
      "{cargo.label} at {clock_time(cargo.hour_on(session.current.day_number) * 60)}"
    </strong>
    <button
      class="small"
      aria-label="{@verb} the {cargo.label.lower_ascii()}"
      disabled={session.has_opened}
      on.click={session.set_booked(cargo, not @is_booked)}
    >
      {@verb}
    </button>
    <small>"{kilograms(cargo.kg)}, ${cargo.dollars} fee, ${cargo.forfeit() / 100} forfeit"</small>
  </li>
}

// This goes under the timetable's hours, and lines up with them.
pub view CargoForecast() {
  live day = session.rehearsal

  <section class="cargo-forecast" hidden={session.bookings.cargoes.is_empty()}>
    <div class="hours">
      for hour in 0..hour_count {
        <div>
          if session.bookings.at(hour) is some(cargo) {
            <span
              class="mark"
              role="img"
              aria-label="{cargo.label} booked for {clock_time(hour * 60)}"
            >
              <CargoIcon cargo={cargo}/>
            </span>
          }
        </div>
      }
    </div>
    <ul aria-live="polite">
      for cargo in Cargo.all if session.bookings.cargoes.has(cargo) {
        <li class.danger={not @day.has_carried(cargo)}>
          <CargoIcon cargo={cargo}/>
          "{cargo.label} {prospect(cargo, @day)}"
        </li>
      }
    </ul>
  </section>
}

fn prospect(cargo: Cargo, rehearsal: Day) -> Text {
  if rehearsal.trips.first_where(trip => trip.cargo == cargo) is some(haul) {
    return "goes at {clock_time(haul.departure.minute)}, with {buckets(haul.poured)}."
  }

  short_kg = rehearsal.shortfall(cargo) else return "won’t go: no car is due."
  "won’t go: {kilograms(short_kg)} short."
}

view CargoIcon(cargo: Cargo) {
  match cargo {
    :piano => <Icon name={icons.piano}/>
    :boiler => <Icon name={icons.cylinder}/>
    :bell => <Icon name={icons.bell}/>
  }
}
