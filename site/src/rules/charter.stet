// What the town council asks of the railway. Each goal is judged at night, and pays once.
import json { Json }
import ./cargo { Cargo }
import ./report { Tally }

pub table Goal | title: Str                   | dollars: Size {
  custom       | "Win the town over"          | 15
  ballast      | "Pay for ballast"            | 20
  thrift       | "Spare the spring"           | 40
  dividend     | "Declare a dividend"         | 60
  crowds       | "Empty the stairs"           | 100
  harmony      | "Bread lifts the sightseers" | 250
  haulage      | "Haul for the harbor"        | 200
}

pub Goal is Json

pub fn Goal.grant(self) -> Int { @dollars * 100 }

// One thing that a goal asks for, and how far a day got with it.
pub data Target { unit: Text, wanted: Int, reached: Int }

// A run counts the days in a row on which every load was carried. `run` is the morning's.
pub fn run_after(day: Tally, run: Int) -> Int {
  if Cargo.all.all(cargo => day.carried.has(cargo)) { run + 1 } else { 0 }
}

pub fn Goal.targets(self, day: Tally, run: Int) -> List<Target> {
  match self {
    :custom => [target(220, "riders", day.rode())]
    :ballast => [target(15, "loads of stone", day.of(:stone).rode)]
    :thrift => [target(400, "riders", day.rode()), target(75, "percent balance", day.balance())]
    :dividend => [target(100, "dollars of profit", day.profit() / 100)]
    :crowds => [target(1000, "riders", day.rode())]
    :harmony => [
      target(120, "bread carts", day.of(:bread).rode),
      target(200, "sightseers", day.of(:sightseers).rode),
      target(90, "percent balance", day.balance()),
    ]
    :haulage => [
      target(Cargo.all.size, "loads today", day.carried.size),
      target(3, "days running by tonight", run_after(day, run)),
    ]
  }
}

fn target(wanted: Int, unit: Str, reached: Int) -> Target { Target { unit, wanted, reached } }

pub fn Target.is_met(self) -> Bool { @reached >= @wanted }

pub fn Goal.is_met_by(self, day: Tally, run: Int) -> Bool {
  @targets(day, run).all(each => each.is_met())
}
