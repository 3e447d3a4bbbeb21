import ./riders { Kilograms }

const rig = Rig { places: 3, tank: 20, return_tank: 0, margin_kg: 120 }
const noon = Departure { minute: 360, down_fare: -10, up_fare: 25 }

fn queue(weights: [Kilograms]) -> List<Rider> {
  weights.map(kg => Rider { crowd: :bread, kg, arrived: 360, limit: 99 })
}

fn loaded(cars: Rig, level: Size, top: [Kilograms], foot: [Kilograms]) -> Trip? {
  load(cars, Reservoir(100, level), noon, queue(top), queue(foot))
}

test "the operator makes up the difference and the margin" {
  trip = loaded(rig, 50, [110], [70, 75]) else panic("no trip")
  expect trip.poured == 8  // 145 + 120 - 110 is 155 kg.
  expect trip.fares() == 40
}

test "a car takes no more than it has places for" {
  trip = loaded(rig, 50, [61, 62, 63, 64], [51, 52, 53, 54]) else panic("no trip")
  expect trip.down == queue([61, 62, 63]) and trip.up == queue([51, 52, 53])
}

test "when water is short, the last to come are left" {
  expect loaded(rig, 13, [], [70, 70, 70])?.up == queue([70, 70])
  expect loaded(rig, 12, [], [70, 70, 70])?.up == queue([70])
}

test "a full reservoir is no help beyond what the tank holds" {
  expect loaded(rig, 100, [], [125, 125, 125])?.up == queue([125, 125])
}

test "nothing moves without the margin, or without riders" {
  expect loaded(rig, 0, [119], []) is none
  expect loaded(rig, 0, [120], [])?.poured == 0
  expect loaded(rig, 9, [], [70]) is none
  expect loaded(rig, 100, [], []) is none
}

test "spare weight lifts water, as far as the return tank and the reservoir allow" {
  with_tank = Rig { ..rig, return_tank: 12 }
  expect loaded(rig, 50, [210, 210], [70])?.returned == 0
  expect loaded(with_tank, 50, [210, 210], [70])?.returned == 11
  expect loaded(with_tank, 50, [210, 210], [])?.returned == 12
  expect loaded(with_tank, 96, [210, 210], [])?.returned == 4
}

test "a load goes at exactly the margin, and is short by a kilogram below it" {
  full = Reservoir(100, 100)
  expect lift(:piano, rig, full, noon, queue([520])) is :lifted(trip) and trip.poured == 20
  expect lift(:piano, rig, full, noon, queue([519])) == :short(1)
}

test "a load's shortfall counts only the riders who have a place, and the water that there is" {
  expect lift(:piano, rig, Reservoir(100, 5), noon, queue([100, 100, 100, 900])) == :short(520)
}
