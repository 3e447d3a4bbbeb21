// The heavy loads that the harbor offers. What a player calls a load is a `Cargo` in the code.
import json { Json }
import ./timetable { Hour, hour_count }
import ./weather { DayNumber }

pub table Cargo | label: Str    | kg: Size | dollars: Size | hours_after_piano: Size {
  piano         | "Piano"       | 800      | 8             | 0
  boiler        | "Boiler"      | 1600     | 24            | 6
  bell          | "Church bell" | 2800     | 60            | 11
}

pub Cargo is Json

const first_piano_hour = 5
const hours_later_each_day = 5

pub fn Cargo.fee(self) -> Int { @dollars * 100 }
pub fn Cargo.forfeit(self) -> Int { @fee() / 2 }

pub fn Cargo.hour_on(self, day: DayNumber) -> Hour {
  piano_hour = first_piano_hour + (day - 1) % hour_count * hours_later_each_day
  (piano_hour + @hours_after_piano) % hour_count
}

// What has been booked for one day.
pub data Bookings { day: DayNumber = 1, cargoes: List<Cargo> = [] }

pub fn Bookings.hour_of(self, cargo: Cargo) -> Hour? {
  claim (result is none) == not @cargoes.has(cargo)
  claim if result is some(hour) { hour == cargo.hour_on(@day) }

  if @cargoes.has(cargo) { cargo.hour_on(@day) } else { none }
}

pub fn Bookings.at(self, hour: Int) -> Cargo? {
  // No two loads share an hour, so none is hidden behind another.
  claim every cargo: Cargo { (result == cargo) == (@hour_of(cargo) == hour) }

  Cargo.all.first_where(cargo => @hour_of(cargo) == hour)
}
