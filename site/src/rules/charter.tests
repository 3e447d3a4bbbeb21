import ./crowds { Crowd }
import ./report { Flow }

// A day on which these crowds rode, and 2,000 kg was lifted, so that a bucket is 1% of its balance.
fn day_of(riders: [(Crowd, Size)], balance: Int = 0, fares: Int = 0) -> Tally {
  var day = Tally { trips: 10, margins_kg: 1200, poured: 100 - balance, fares }
  for (crowd, rode) in riders { day.flows[Int(crowd)] = Flow { rode, walked: 5000 } }
  day.flows[Int(Crowd.fish)].rode_kg = 800
  day
}

fn goals_met_by(day: Tally) -> List<Goal> { Goal.all.filter(goal => goal.is_met_by(day, 0)) }

test "riders count toward a goal from exactly its number, and walkers don't" {
  expect goals_met_by(day_of([(:dockers, 200), (:baskets, 19)])) == []
  expect goals_met_by(day_of([(:dockers, 200), (:baskets, 20)])) == [:custom]
  expect goals_met_by(day_of([(:dockers, 999)])) == [:custom]
  expect goals_met_by(day_of([(:dockers, 1000)])) == [:custom, :crowds]
}

test "only stone is ballast" {
  expect goals_met_by(day_of([(:stone, 14), (:bread, 50)])) == []
  expect goals_met_by(day_of([(:stone, 15)])) == [:ballast]
}

test "sparing the spring takes both the riders and the balance" {
  expect Goal.thrift.is_met_by(day_of([(:dockers, 400)], balance: 75), 0)
  expect not Goal.thrift.is_met_by(day_of([(:dockers, 399)], balance: 100), 0)
  expect not Goal.thrift.is_met_by(day_of([(:dockers, 900)], balance: 74), 0)
}

test "a dividend is $100 after the cars are paid for, to the cent" {
  expect goals_met_by(day_of([], fares: 10_299)) == []
  expect goals_met_by(day_of([], fares: 10_300)) == [:dividend]
  expect goals_met_by(day_of([], fares: -20_000)) == []
}

test "bread lifts the sightseers only if all three of its targets are met" {
  (bread, sightseers, balance) = (each(119, 120), each(199, 200), each(89, 90))
  day = day_of([(:bread, bread), (:sightseers, sightseers), (:fish, 500)], balance)
  expect Goal.harmony.is_met_by(day, 0) == ((bread, sightseers, balance) == (120, 200, 90))
}

test "a day on which nothing moves meets no goal" { expect goals_met_by(Tally {}) == [] }

test "hauling takes all three loads today, after two such days" {
  run = each(0..4)
  expect Goal.haulage.is_met_by(Tally { carried: [:piano, :boiler, :bell] }, run) == (run >= 2)
  missing = each(Cargo.all)
  two = Tally { carried: Cargo.all.filter(cargo => cargo != missing), forfeited: [missing] }
  expect not Goal.haulage.is_met_by(two, run) and run_after(two, run) == 0
}
