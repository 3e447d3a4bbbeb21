// The operator's opinion of a timetable, which is the worst of its faults.
import ./rules/crowds { Crowd }
import ./rules/day { Shortage }
import ./rules/report { Report, Tally }
import ./rules/timetable { clock_time, hour_count }
import ./words { dollars }

// Fewer walkers than this, from one crowd in one hour, aren't worth a remark.
const few_walkers = 3

// Only the hours from `first_hour` on are judged, since the others can't be changed.
pub fn advice(report: Report, first_hour: Int, can_cancel: Bool = false) -> Text {
  if first_hour >= hour_count { return "That was the last car. Good night." }
  for hour in first_hour..hour_count {
    cargo = report.hours[hour].forfeited.first() else continue
    return "The {cargo.label.lower_ascii()} won’t go at {clock_time(hour * 60)}, and you’ll forfeit "
      + "{dollars(cargo.forfeit())}. It needs a car in that hour, with enough riders and water going down."
      + if can_cancel { " Canceling is free." } else { "" }
  }

  if first_short_of(:water, report, first_hour) is some(hour) {
    return "The water runs short at {clock_time(hour * 60)}. Cut the downhill fare around then, "
      + "even below zero, and riders will do its work. Or charge more to go up."
  }

  if first_short_of(:tank, report, first_hour) is some(hour) {
    return "The tank is too small at {clock_time(hour * 60)}. Cut the downhill fare around then, "
      + "so that riders add their weight, or run more trips with fewer to lift in each."
  }

  if first_short_of(:places, report, first_hour) is some(hour) {
    return "The cars are full at {clock_time(hour * 60)}. Run more trips then, raise the fare, "
      + "or buy larger cars."
  }

  var worst: (Crowd, Int)? = none, most_walked = few_walkers - 1
  for hour in first_hour..hour_count {
    for crowd in Crowd.all {
      walked = report.hours[hour].of(crowd).walked
      if walked > most_walked { (worst, most_walked) = ((crowd, hour), walked) }
    }
  }

  (crowd, hour) =
    worst else return "Few take the stairs from now on. Might they stand a higher fare?"
  "{crowd.label}: {most_walked} take the stairs at {clock_time(hour * 60)}. A lower fare or a "
    + "shorter wait would win them, and today’s riders are tomorrow’s regulars."
}

fn first_short_of(shortage: Shortage, report: Report, first_hour: Int) -> Int? {
  first_hour + (try report.hours[first_hour..].find_where(hour => hour.shortages.has(shortage)))
}

test "a forfeit comes first, then a lack of water, a small tank, full cars and walkers" {
  var report = Report { whole_day: Tally {}, hours: List.filled(hour_count, Tally {}) }
  report.hours[1].flows[Int(Crowd.fish)].walked = 2
  expect advice(report, 0).starts_with("Few take the stairs")
  report.hours[2].flows[Int(Crowd.bread)].walked = 9
  report.hours[3].flows[Int(Crowd.stone)].walked = 4
  expect advice(report, 0).starts_with("Bread carts: 9 take the stairs at 08:00.")
  expect advice(report, 3).starts_with("Quarry stone: 4 take the stairs at 09:00.")
  report.hours[4].shortages = [:places]
  expect advice(report, 2).starts_with("The cars are full at 10:00.")
  report.hours[6].shortages = [:tank]
  expect advice(report, 2).starts_with("The tank is too small at 12:00.")
  report.hours[9].shortages = [:water]
  expect advice(report, 2).starts_with("The water runs short at 15:00.")
  report.hours[1].forfeited = [:piano]
  report.hours[12].forfeited = [:bell]
  expect advice(report, 1).starts_with("The piano won’t go at 07:00, and you’ll forfeit $4.00.")
  expect advice(report, 2).starts_with("The church bell won’t go at 18:00")
  expect advice(report, hour_count).starts_with("That was the last car.")
}
