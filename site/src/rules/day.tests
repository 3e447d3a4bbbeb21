import ./crowds { Crowd }
import ./habits { Habits }
import ./samples { all_day }
import ./timetable { Service }
import ./town { Town }
import ./weather { Weather }
import ./works { Work }

const small_cars = Rig { places: 2, tank: 30, return_tank: 0, margin_kg: 120 }

fn rider(crowd: Crowd, arrived: Int, limit: Int) -> Rider {
  Rider { crowd, kg: 80, arrived, limit }
}

fn small_day(level: Size, spring: Size, arrivals: List<Rider>) -> Day {
  Day(small_cars, Reservoir(100, level), spring, arrivals)
}

test "a paid rider down saves four buckets" {
  riders: List<Rider> = [rider(:stone, 20, -5), rider(:fish, 20, 60)]
  unpaid = small_day(50, 0, riders).played_out(all_day(0, 40, 2))
  paid = small_day(50, 0, riders).played_out(all_day(-10, 40, 2))
  expect (unpaid.water.level, unpaid.profit(), unpaid.walkers.size) == (40, 10, 1)
  expect (paid.water.level, paid.profit(), paid.walkers.size) == (44, 0, 0)
}

test "those left by a full car wait for the next, or walk if that's too long" {
  riders = [60, 60, 64, 65].map(limit => rider(:bread, 0, limit))
  day = small_day(50, 0, riders).played_out(all_day(10, 10, 2))
  expect day.trips.map(trip => (trip.departure.minute, trip.down.size)) == [(25, 2), (55, 1)]
  expect day.walkers.map(walker => (walker.rider.limit, walker.left)) == [(64, 26)]
  expect day.holdups == [Holdup { minute: 25, riders: 2, short_of: :places }]
}

test "a dry railway stands until the spring has made up the weight" {
  day = small_day(0, 12, [rider(:fish, 0, 99)]).played_out(all_day(0, 0, 2))
  expect day.holdups == [Holdup { minute: 25, riders: 1, short_of: :water }]
  expect day.trips.map(trip => (trip.departure.minute, trip.poured)) == [(55, 10)]
}

test "raising a fare sends those who are already waiting to the stairs" {
  var day = small_day(50, 0, [rider(:fish, 0, 40)])
  day.play_minute(all_day(0, 15, 2))
  expect day.foot.size == 1
  day.play_minute(all_day(0, 20, 2))
  expect day.foot.is_empty() and day.walkers.size == 1
}

// The 06:07 is on the hill until 06:12. Four trips an hour would start with the 06:10.
test "a change of timetable doesn't send off cars that are still on the hill" {
  var day = small_day(50, 0, [rider(:fish, 0, 99), rider(:fish, 8, 17), rider(:fish, 8, 16)])
  for _ in 0..8 { day.play_minute(all_day(0, 0, 5)) }
  day = day.played_out(all_day(0, 0, 4))
  expect day.trips.map(trip => (trip.departure.minute, trip.up.size)) == [(7, 1), (25, 1)]
  expect day.walkers.map(walker => (walker.rider.limit, walker.left)) == [(16, 8)]
}

// The 06:10 is in at 06:15, which is when the second car of six an hour is due.
test "cars may leave in the very minute that they're in" {
  var day = small_day(50, 0, [rider(:fish, 0, 99), rider(:fish, 11, 99)])
  for _ in 0..11 { day.play_minute(all_day(0, 0, 4)) }
  expect day.played_out(all_day(0, 0, 6)).trips.map(trip => trip.departure.minute) == [10, 15]
}

test "empty cars don't run, and the spring gives its hourly due" {
  day = small_day(0, 5, []).played_out(all_day(0, 0, 6))
  expect day.trips.is_empty() and day.holdups.is_empty() and day.water.level == 80
}

test "by closing time, each of the town's riders has ridden or walked just once" (
  hours: [Service; 16],
  built: List<Work>,
  weather: Weather,
) {
  riders = Town { habits: Habits(), built, weather }.arrivals()
  day = Day(works.rig(built), Reservoir(80, 80), weather.spring, riders)
    .played_out(Timetable { hours })
  crossed =
    day.trips.flat_map(trip => trip.down + trip.up) + day.walkers.map(walker => walker.rider)
  describe = crossed.map(rider => (rider.arrived, Int(rider.crowd), rider.kg, rider.limit))
  expect describe.sorted()
    == riders.map(rider => (rider.arrived, Int(rider.crowd), rider.kg, rider.limit)).sorted()
}

// On day 16 the piano's hour is 06:00. It takes 320 kg of riders, as well as a full tank.
fn piano_day(arrivals: List<Rider>) -> Day {
  Day(small_cars, Reservoir(100, 100), 0, arrivals, bookings: Bookings {
    day: 16,
    cargoes: [:piano],
  })
}

fn boulder(arrived: Int) -> Rider { Rider { crowd: :stone, kg: 320, arrived, limit: 99 } }

fn hauls(day: Day) -> List<(Int, Cargo?)> {
  day.trips.map(trip => (trip.departure.minute, trip.cargo))
}

test "a load goes once, on the first car that can lift it" {
  day = piano_day([rider(:fish, 0, 99), boulder(20), boulder(40)]).played_out(all_day(0, 0, 3))
  expect hauls(day) == [(15, none), (35, :piano), (55, none)]
}

test "those whom a load leaves keep their turn, or walk if the next car is too late" {
  riders: List<Rider> = [boulder(0), rider(:fish, 0, 34), rider(:fish, 0, 35), rider(:fish, 20, 99)]
  day = piano_day(riders).played_out(all_day(0, 0, 3))
  expect day.trips.map(trip => trip.up.map(each => each.limit)) == [[], [35, 99]]
  expect day.walkers.map(walker => (walker.rider.limit, walker.left)) == [(34, 16)]
  expect day.holdups.is_empty()
}

test "a load doesn't wait for the next hour's car" {
  day = piano_day([rider(:stone, 20, 99), boulder(56)]).played_out(all_day(0, 0, 3))
  expect hauls(day) == [(35, none), (75, none)] and day.shortfall(:piano) == 240
}

test "a car that's passed over lifts no load" {
  var day = piano_day([rider(:fish, 0, 99), boulder(8)])
  for _ in 0..8 { day.play_minute(all_day(0, 0, 5)) }
  expect hauls(day.played_out(all_day(0, 0, 4))) == [(7, none), (25, :piano)]
}

test "a load that no car can lift changes nothing that runs" (hours: [Service; 16], number: u8) {
  riders = Town { habits: Habits(), built: [], weather: :fair }.arrivals()
  bookings = Bookings { day: Int(number) + 1, cargoes: [:bell] }
  plain = Day(works.rig([]), Reservoir(80, 80), 15, riders)
  booked = Day { ..plain, bookings }.played_out(Timetable { hours })
  expect Day { ..booked, bookings: Bookings {}, misses: [] }
    == plain.played_out(Timetable { hours })
}
