// What the town council asks of the railway. Each goal is met within a single day, and pays once.
import json { Json }
import ./report { Tally }

pub table Goal | title: Str                   | dollars: Size {
  custom       | "Win the town over"          | 15
  ballast      | "Pay for ballast"            | 20
  thrift       | "Spare the spring"           | 40
  dividend     | "Declare a dividend"         | 60
  crowds       | "Empty the stairs"           | 100
  harmony      | "Bread lifts the sightseers" | 250
}

pub Goal is Json

pub fn Goal.grant(self) -> Int { @dollars * 100 }

// One thing that a goal asks for, and how far a day got with it.
pub data Target { unit: Text, wanted: Int, reached: Int }

pub fn Goal.targets(self, day: Tally) -> List<Target> {
  match self {
    :custom => [target(220, "riders", day.rode())]
    :ballast => [target(15, "loads of stone", day.of(:stone).rode)]
    :thrift => [target(400, "riders", day.rode()), target(75, "percent balance", day.balance())]
    :dividend => [target(100, "dollars of profit", day.profit() / 100)]
    :crowds => [target(1000, "riders", day.rode())]
    :harmony => [
      target(120, "bread carts", day.of(:bread).rode),
      target(200, "sightseers", day.of(:sightseers).rode),
      target(90, "percent balance", day.balance()),
    ]
  }
}

fn target(wanted: Int, unit: Str, reached: Int) -> Target { Target { unit, wanted, reached } }

pub fn Target.is_met(self) -> Bool { @reached >= @wanted }

pub fn Goal.is_met_by(self, day: Tally) -> Bool { @targets(day).all(each => each.is_met()) }
