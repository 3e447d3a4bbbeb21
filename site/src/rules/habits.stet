// The town learns the timetable. Rides in an hour breed regulars for that hour, and a few for the
// hours on either side, so a crowd can be coaxed along the day as well as made to grow.
import json { Json }
import ./crowds { Crowd }
import ./timetable { Hour, hour_count }

const slot_count = Crowd.all.size * hour_count
const strongest = 2000

// A habit is counted in tenths of a rider, so that a small one can build up over several days.
type Strength = Int where 0 <= it <= strongest

pub type Habits { strengths: List<Strength> } where strengths.size == slot_count

pub Habits is Json

pub fn Habits.new() -> Habits { Habits { strengths: List.filled(slot_count, 0) } }

fn slot(crowd: Crowd, hour: Hour) -> Int { Int(crowd) * hour_count + hour }

// How many more come in this hour because they've grown used to the railway.
pub fn Habits.regulars(self, crowd: Crowd, hour: Hour) -> Size {
  @strengths[slot(crowd, hour)] / 10
}

pub fn Habits.total_regulars(self) -> Int { @strengths.sum(strength => strength / 10) }

spec fn is_unused(crowd: Crowd, hour: Hour, rode: fn(Crowd, Hour) -> Size) -> Bool {
  every near in 0..hour_count { (near - hour).abs() > 1 or rode(crowd, near) == 0 }
}

// Whether no unused habit has grown, of those that have been worked out so far.
spec fn only_fade(before: [Strength], after: [Strength], rode: fn(Crowd, Hour) -> Size) -> Bool {
  every crowd: Crowd {
    every hour in 0..hour_count {
      at = Int(crowd) * hour_count + hour
      if at < min(before.size, after.size) and is_unused(crowd, hour, rode) {
        after[at] <= before[at]
      }
    }
  }
}

// The habits on the morning after a day on which `rode` of each crowd rode in each hour.
pub fn Habits.overnight(self, rode: fn(Crowd, Hour) -> Size) -> Habits {
  // A crowd's habit grows only by its own rides, in that hour or the ones next to it.
  claim every crowd: Crowd {
    every hour in 0..hour_count {
      if is_unused(crowd, hour, rode) { result.regulars(crowd, hour) <= @regulars(crowd, hour) }
    }
  }

  var strengths = List<Strength>()
  for done, crowd in Crowd.all {
    invariant strengths.size == done * hour_count and only_fade(@strengths, strengths, rode)

    for hour in 0..hour_count {
      invariant strengths.size == done * hour_count + hour
        and only_fade(@strengths, strengths, rode)

      before = if hour > 0 { rode(crowd, hour - 1) } else { 0 }
      after = if hour + 1 < hour_count { rode(crowd, hour + 1) } else { 0 }
      strengths.push(grown(@strengths[slot(crowd, hour)], rode(crowd, hour), before + after))
    }
  }

  Habits { strengths }
}

// A habit closes a third of the gap to what the day's rides would sustain. Ten rides sustain only
// seven regulars in all, so the town can't grow without end.
fn grown(strength: Strength, rides: Size, rides_next_door: Int) -> Strength {
  require rides_next_door >= 0
  claim if rides + rides_next_door == 0 { result < strength or result == 0 }
  claim if strength == 0 and rides > 0 { result > 0 }

  sustained = min(5 * rides + rides_next_door, strongest)
  (2 * strength + sustained) / 3
}
