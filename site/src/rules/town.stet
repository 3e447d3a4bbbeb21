// Who comes to the stations today. Nothing here is random, so a rehearsal of a day is exact.
import ./crowds { Crowd }
import ./habits { Habits }
import ./riders { Rider, are_in_order }
import ./timetable { Hour, hour_count, last_car_minute }
import ./weather { Weather }
import ./works { Work, attraction_for }

pub data Town { habits: Habits, built: List<Work>, weather: Weather }

pub fn Town.turnout(self, crowd: Crowd, hour: Hour) -> Size {
  is_drawn = attraction_for(crowd) is some(work) and @built.has(work)
  usual = crowd.usual_turnout(hour) * (if is_drawn { 2 } else { 1 })
  everyone = usual + @habits.regulars(crowd, hour)
  if crowd.is_leisure() { everyone * @weather.leisure / 100 } else { everyone }
}

// The lowest and highest limits in a crowd today.
pub fn Town.limits(self, crowd: Crowd) -> (Int, Int) {
  (crowd.lowest + @weather.patience, crowd.highest + @weather.patience)
}

// All of the day's riders, in the order that they come.
pub fn Town.arrivals(self) -> List<Rider> {
  claim are_in_order(result)

  var riders = List<Rider>()
  for hour in 0..hour_count {
    for crowd in Crowd.all {
      count = @turnout(crowd, hour)
      for place in 0..count { riders.push(@rider(crowd, hour, place, count)) }
    }
  }

  prove every rider in riders { 0 <= rider.arrived < hour_count * 60 }
  riders.sorted_by(rider => rider.arrived)
}

// A crowd's hour is cut into equal shares, and one rider comes at some point in each.
fn Town.rider(self, crowd: Crowd, hour: Hour, place: Int, count: Int) -> Rider {
  proved require 0 <= place < count

  // Everyone comes in time for their own hour's last car.
  claim result.crowd == crowd and hour * 60 <= result.arrived <= hour * 60 + last_car_minute

  seed = place + hour * 7 + Int(crowd) * 3
  (lowest, highest) = @limits(crowd)
  minutes = last_car_minute + 1
  Rider {
    crowd,
    kg: crowd.kg - 8 + scatter(seed * 5, 17),
    arrived: hour * 60 + (place * minutes + scatter(seed * 2, minutes)) / count,
    limit: lowest + scatter(seed, highest - lowest + 1),
  }
}

// A number below `range`. Stepping by the golden ratio spreads even a short run of seeds evenly.
fn scatter(seed: Int, range: Int) -> Int { seed * 618 % 1000 * range / 1000 }
