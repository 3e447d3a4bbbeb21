// One person or cartload, and the choice between the railway and the stairs.
import ./crowds { Crowd }
import ./timetable { Departure, closing_minute }

pub type Kilograms = Int where 1 <= it <= 1000

// `limit` is the most that this rider will bear, in cents. A minute's wait counts as a cent.
pub data Rider { crowd: Crowd, kg: Kilograms, arrived: Int, limit: Int }

// Someone who took the stairs at the minute `left`, when the next car was `refused`.
pub type Walker {
  pub readonly rider: Rider,
  pub readonly left: Int,
  pub readonly refused: Departure?,
}
  // Nobody walks for whom the next car was worth it.
  claim not @rider.will_wait_for(@refused)

// The wait runs from when the rider came, so it counts any cars that have left without them.
pub fn Rider.will_ride(self, fare: Int, leaves: Int) -> Bool {
  claim result == not (fare + (leaves - @arrived) > @limit)

  wait = leaves - @arrived
  fare + wait <= @limit
}

pub fn Rider.will_wait_for(self, next: Departure?) -> Bool {
  claim result
    == (next is some(car) and match @crowd.direction {
      :down => car.down_fare + (car.minute - @arrived) <= @limit
      :up => car.up_fare + (car.minute - @arrived) <= @limit
    })

  car = next else return false
  @will_ride(car.fare(@crowd.direction), car.minute)
}

// Whether these riders all come while the line is open, and are listed in the order that they come.
pub spec fn are_in_order(riders: [Rider]) -> Bool {
  every i, rider in riders {
    0 <= rider.arrived < closing_minute and every j in 0..i { riders[j].arrived <= rider.arrived }
  }
}

pub fn total_kg(riders: [Rider]) -> Int {
  // The claims about the margin weigh the cars by this, so it can't be taken on trust.
  claim result == riders.sum(rider => rider.kg)

  riders.sum(rider => Int(rider.kg))
}

// Sends to the stairs those in a queue for whom the next car isn't worth it, and returns them.
pub fn take_the_stairs(edit queue: List<Rider>, now: Int, next: Departure?) -> List<Walker> {
  claim queue == (old queue).filter(rider => rider.will_wait_for(next))
  claim every rider in queue { rider.will_wait_for(next) }
  claim result.map(walker => walker.rider)
    == (old queue).filter(rider => not rider.will_wait_for(next))
  claim every walker in result { walker.refused == next and walker.left == now }
  claim queue.size + result.size == (old queue).size
  claim every rider: Rider {
    queue.count_of(rider) + result.map(walker => walker.rider).count_of(rider)
      == (old queue).count_of(rider)
  }

  var staying = List<Rider>(), leaving = List<Walker>()
  for rider in queue {
    if rider.will_wait_for(next) {
      staying.push(rider)
    } else {
      leaving.push(Walker { rider, left: now, refused: next })
    }
  }

  queue = staying
  leaving
}
