// The town learns the timetable. Rides in an hour breed regulars for that hour, and a few for the
// hours on either side, so a crowd can be coaxed along the day as well as made to grow.
import json { Json }
import ./crowds { Crowd }
import ./timetable { Hour, hour_count }

const slot_count = Crowd.all.size * hour_count
const strongest = 2000

// A habit is counted in tenths of a rider, so that a small one can build up over several days.
type Strength = Int where 0 <= it <= strongest

pub type Habits { strengths: List<Strength> } where strengths.size == slot_count

pub Habits is Json

pub fn Habits.new() -> Habits { Habits { strengths: List.filled(slot_count, 0) } }

fn slot(crowd: Crowd, hour: Hour) -> Int { Int(crowd) * hour_count + hour }

// How many more come in this hour because they've grown used to the railway.
pub fn Habits.regulars(self, crowd: Crowd, hour: Hour) -> Size {
  @strengths[slot(crowd, hour)] / 10
}

pub fn Habits.total_regulars(self) -> Int { @strengths.sum(strength => strength / 10) }

// The habits on the morning after a day on which `rode` of each crowd rode in each hour.
pub fn Habits.overnight(self, rode: fn(Crowd, Hour) -> Size) -> Habits {
  var strengths = List<Strength>()
  for crowd in Crowd.all {
    for hour in 0..hour_count {
      before = if hour > 0 { rode(crowd, hour - 1) } else { 0 }
      after = if hour + 1 < hour_count { rode(crowd, hour + 1) } else { 0 }
      strengths.push(grown(@strengths[slot(crowd, hour)], rode(crowd, hour), before + after))
    }
  }

  Habits { strengths }
}

// A habit closes a third of the gap to what the day's rides would sustain. Ten rides sustain only
// seven regulars in all, so the town can't grow without end.
fn grown(strength: Strength, rides: Size, rides_next_door: Int) -> Strength {
  require rides_next_door >= 0
  claim if rides + rides_next_door == 0 { result < strength or result == 0 }
  claim if strength == 0 and rides > 0 { result > 0 }

  sustained = min(5 * rides + rides_next_door, strongest)
  (2 * strength + sustained) / 3
}
