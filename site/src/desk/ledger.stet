// The books: today's trips so far, and the days gone by.
import fields
import extra/data_table { column }
import ../rules/cargo { Cargo }
import ../rules/riders { total_kg }
import ../rules/timetable { clock_time }
import ../rules/trips { Trip }
import ../session
import ../words { dollars, kilograms }

// `buckets` is negative for a trip that brought water back.
data TripRow {
  time: Text,
  down_kg: Int,
  buckets: Int,
  up_kg: Int,
  cargo: Cargo?,
  riders: Int,
  fares: Int,
}

TripRow is fields.Fields

fn trip_row(trip: Trip) -> TripRow {
  TripRow {
    time: clock_time(trip.departure.minute),
    down_kg: total_kg(trip.down),
    buckets: trip.poured - trip.returned,
    up_kg: trip.up_kg(),
    cargo: trip.cargo,
    riders: trip.riders(),
    fares: trip.fares(),
  }
}

pub view Ledger() {
  <div class="ledger">
    <section class="past-days"><h3>"Days gone by"</h3><PastDays/></section>
    <section class="trips-run"><h3>"Today’s trips"</h3><Trips/></section>
  </div>
}

view Trips() {
  live columns = [
    column("time", "Left"),
    column("down_kg", "Down", numeric: true),
    column("buckets", "Buckets", numeric: true),
    column("up_kg", "Up", numeric: true),
    column("riders", "Riders", numeric: true),
    column("fares", "Fares", numeric: true),
  ]
  live rows = session.today.trips.reversed().map(trip_row)
  live table = data_table.table(@rows, row => row.time, @columns)

  <data_table.Table
    table={@table}
    label="Today’s trips"
    empty="No car has left yet today."
    style.max-height="22rem"
  >
    view cell(row, field) {
      match field {
        "down_kg" => "{kilograms(row.down_kg)}"
        "up_kg" => {
          if row.cargo is some(cargo) { "{cargo.label}, " }
          "{kilograms(row.up_kg)}"
        }
        "buckets" => if row.buckets < 0 { "{-row.buckets} back" } else { "{row.buckets}" }
        "fares" => "{dollars(row.fares)}"
        else => "{@table.cell_text(row, field)}"
      }
    }
  </data_table.Table>
  if not @rows.is_empty() { <data_table.Footer table={@table} label="Pages of trips"/> }
}

view PastDays() {
  live columns = [
    column("number", "Day"),
    column("rode", "Rode", numeric: true),
    column("walked", "Walked", numeric: true),
    column("balance", "Balance", numeric: true),
    column("profit", "Profit", numeric: true),
    // A list would be sorted by its first load alone.
    column("carried", "Loads", sortable: false),
  ]
  live rows = session.current.history.reversed()
  live table = data_table.table(@rows, row => "{row.number}", @columns)

  <data_table.Table
    table={@table}
    label="Days gone by"
    empty="This is your first day."
    style.max-height="16rem"
  >
    view cell(row, field) {
      match field {
        "rode" => "{row.rode.with_commas()}"
        "walked" => "{row.walked.with_commas()}"
        "balance" => "{row.balance}%"
        "profit" => "{dollars(row.profit)}"
        "carried" => if row.carried.is_empty() {
          "None"
        } else {
          "{row.carried.map(cargo => cargo.label).join(", ")}"
        }
        else => "{@table.cell_text(row, field)}"
      }
    }
  </data_table.Table>
  if not @rows.is_empty() { <data_table.Footer table={@table} label="Pages of days"/> }
}
