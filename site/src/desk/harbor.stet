// The harbor's heavy loads: today's offers, and what will become of those that are booked.
import icons { Icon }
import ../rules/cargo { Cargo }
import ../rules/timetable { clock_time }
import ../session
import ../words { kilograms }

pub view Offers() {
  <section class="offers">
    <div class="caption">
      <h3>"Heavy loads"</h3>
      <small>
        if session.has_opened {
          "Booking has closed for today."
        } else {
          "Book before you open the line."
        }
      </small>
    </div>
    <ul>
      for cargo in Cargo.all { <Offer cargo={cargo}/> }
    </ul>
  </section>
}

view Offer(cargo: Cargo) {
  live is_booked = session.current.booked.has(cargo)
  live verb = if @is_booked { "Cancel" } else { "Book" }

  <li class.booked={@is_booked}>
    <strong>
      <CargoIcon cargo={cargo}/>
      "{cargo.label} at {clock_time(cargo.hour_on(session.current.day_number) * 60)}"
    </strong>
    <button
      class="small"
      aria-label="{@verb} the {cargo.label.lower_ascii()}"
      disabled={session.has_opened}
      on.click={session.set_booked(cargo, not @is_booked)}
    >
      {@verb}
    </button>
    <small>"{kilograms(cargo.kg)}, ${cargo.dollars} fee, ${cargo.forfeit() / 100} forfeit"</small>
  </li>
}

view CargoIcon(cargo: Cargo) {
  match cargo {
    :piano => <Icon name={icons.piano}/>
    :boiler => <Icon name={icons.cylinder}/>
    :bell => <Icon name={icons.bell}/>
  }
}
