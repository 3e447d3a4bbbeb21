import ./riders { Kilograms }

const rig = Rig { places: 3, tank: 20, return_tank: 0, margin_kg: 120 }
const noon = Departure { minute: 360, down_fare: -10, up_fare: 25 }

fn queue(weights: [Kilograms]) -> List<Rider> {
  weights.map(kg => Rider { crowd: :bread, kg, arrived: 360, limit: 99 })
}

fn planned(cars: Rig, level: Size, top: [Kilograms], foot: [Kilograms]) -> Trip? {
  plan_trip(cars, Reservoir(100, level), noon, queue(top), queue(foot), none)
}

test "the operator makes up the difference and the margin" {
  trip = planned(rig, 50, [110], [70, 75]) else panic("no trip")
  expect trip.poured == 8  // 145 + 120 - 110 is 155 kg.
  expect trip.fares() == 40
}

test "a car takes no more than it has places for" {
  trip = planned(rig, 50, [61, 62, 63, 64], [51, 52, 53, 54]) else panic("no trip")
  expect trip.down == queue([61, 62, 63]) and trip.up == queue([51, 52, 53])
}

test "when water is short, the last to come are left" {
  expect planned(rig, 13, [], [70, 70, 70])?.up == queue([70, 70])
  expect planned(rig, 12, [], [70, 70, 70])?.up == queue([70])
}

test "a full reservoir is no help beyond what the tank holds" {
  expect planned(rig, 100, [], [125, 125, 125])?.up == queue([125, 125])
}

test "nothing moves without the margin, or without riders" {
  expect planned(rig, 0, [119], []) is none
  expect planned(rig, 0, [120], [])?.poured == 0
  expect planned(rig, 9, [], [70]) is none
  expect planned(rig, 100, [], []) is none
}

test "spare weight lifts water, as far as the return tank and the reservoir allow" {
  with_tank = Rig { ..rig, return_tank: 12 }
  expect planned(rig, 50, [210, 210], [70])?.returned == 0
  expect planned(with_tank, 50, [210, 210], [70])?.returned == 11
  expect planned(with_tank, 50, [210, 210], [])?.returned == 12
  expect planned(with_tank, 96, [210, 210], [])?.returned == 4
}

test "a load goes at exactly the margin, and is short by a kilogram below it" {
  full = Reservoir(100, 100)
  expect plan_trip(rig, full, noon, queue([520]), [], :piano) is some(haul)
    and (haul.cargo, haul.poured) == (:piano, 20)
  expect plan_trip(rig, full, noon, queue([519]), [], :piano) is some(trip) and trip.cargo is none
  expect kg_short_for(:piano, rig, full, queue([519])) == 1
}

test "a load's shortfall counts only the riders who have a place, and the water that there is" {
  (low, top) = (Reservoir(100, 5), queue([100, 100, 100, 900]))
  expect plan_trip(rig, low, noon, top, [], :piano)?.cargo is none
  expect kg_short_for(:piano, rig, low, top) == 520
}
