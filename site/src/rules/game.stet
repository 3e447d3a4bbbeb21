// The railway as it stands one morning, which is all that has to be saved.
import fields
import json { Json }
import ./cargo { Bookings, Cargo }
import ./charter { Goal, run_after }
import ./crowds { Crowd }
import ./day { Day }
import ./habits { Habits }
import ./report { Report }
import ./reservoir { Reservoir }
import ./timetable { Timetable, hour_count }
import ./town { Town }
import ./weather { DayNumber, Weather, weather_on }
import ./works { Work }

const night_hours = 24 - hour_count
const days_remembered = 100

pub data PastDay is Json {
  number: DayNumber,
  rode: Int,
  walked: Int,
  balance: Int,
  profit: Int,
  carried: List<Cargo> = [],
}

pub PastDay is fields.Fields

pub type Game {
  pub readonly day_number: DayNumber = 1,
  // Cash is in cents. A bad day can overdraw it.
  pub readonly cash: Int = 2500,
  water: Size = 80,
  pub readonly built: List<Work> = [],
  pub readonly habits: Habits = Habits(),
  pub readonly goals_met: List<Goal> = [],
  pub readonly history: List<PastDay> = [],
  pub timetable: Timetable = Timetable(),
  pub readonly booked: List<Cargo> = [],
  // The days in a row, up to yesterday, on which every load was carried.
  pub readonly run: Int = 0,
  // The timetable that the player has kept to go back to.
  pub readonly usual: Timetable? = none,
}
  claim every method except [keep_as_usual] { @usual == old @usual }

pub Game is Json

pub fn Game.new() -> Game { Game {} }

pub fn Game.weather(self) -> Weather { weather_on(@day_number) }

pub fn Game.town(self) -> Town { Town { habits: @habits, built: @built, weather: @weather() } }

pub fn Game.bookings(self) -> Bookings { Bookings { day: @day_number, cargoes: @booked } }

// Whether a day is run with this morning's cars, reservoir, water, spring, riders and bookings.
fn Game.is_today(self, day: Day) -> Bool {
  day.rig == works.rig(@built)
    and day.water.capacity == works.reservoir_capacity(@built)
    and day.water.at_dawn == min(@water, day.water.capacity)
    and day.spring == weather_on(@day_number).spring
    and day.arrivals == @town().arrivals()
    and day.bookings == @bookings()
}

// Today, before anyone has come.
pub fn Game.dawn(self) -> Day {
  claim @is_today(result) and result.minute == 0
  claim result.water.level == min(@water, result.water.capacity)

  reservoir = Reservoir(works.reservoir_capacity(@built), @water)
  Day(works.rig(@built), reservoir, @weather().spring, @town().arrivals(), bookings: @bookings())
}

pub type Offer = built | needs(Work) | too_dear | open

pub fn Game.offer(self, work: Work) -> Offer {
  claim (result == :open)
    == (not @built.has(work)
      and @cash >= work.dollars * 100
      and (work.follows() is none or work.follows() is some(earlier) and @built.has(earlier)))

  if @built.has(work) { return :built }
  if work.follows() is some(earlier) and not @built.has(earlier) { return :needs(earlier) }
  if @cash < work.price() { :too_dear } else { :open }
}

pub fn Game.build(edit self, work: Work) -> Bool {
  claim result == (old @offer(work) == :open)
  claim if result {
    @built == old @built + [work] and @cash == old @cash - work.price()
  }

  claim if not result { identical(self, old self) }
  claim identical(self, Game { ..old self, built: @built, cash: @cash })

  // Building never runs up a debt, and nothing is paid for twice.
  claim @cash >= 0 or @cash == old @cash
  claim if (old @built).has(work) { @cash == old @cash }

  if @offer(work) != :open { return false }
  @cash -= work.price()
  @built.push(work)
  true
}

pub fn Game.set_booked(edit self, cargo: Cargo, is_booked: Bool) {
  claim every other: Cargo {
    @booked.has(other) == if other == cargo { is_booked } else { (old @booked).has(other) }
  }

  // It's free, either way.
  claim identical(self, Game { ..old self, booked: @booked })

  @booked.retain(other => other != cargo)
  if is_booked { @booked.push(cargo) }
}

pub fn Game.keep_as_usual(edit self) {
  claim identical(self, Game { ..old self, usual: old @timetable })

  // The day that's run is the same one.
  claim @dawn() == (old self).dawn() and @timetable == old @timetable

  @usual = @timetable
}

// The timetable with the usual fares and trips from this hour on. It's none if none has been kept,
// or if that's the timetable as it is.
pub fn Game.usual_from(self, first_hour: Int) -> Timetable? {
  claim (result is not none)
    == (@usual is some(kept) and any hour in 0..hour_count {
      hour >= first_hour and @timetable.hours[hour] != kept.hours[hour]
    })

  claim if result is some(plan) {
    @usual is some(kept)
      and every hour in 0..hour_count { hour < first_hour or plan.hours[hour] == kept.hours[hour] }
  }

  // What has already been run isn't rewritten.
  claim if result is some(plan) {
    every hour in 0..hour_count {
      hour >= first_hour or plan.hours[hour] == @timetable.hours[hour]
    }
  }

  @timetable.changed_to(try @usual, first_hour)
}

// Closes the books on today, lets the night pass, and returns the goals that were newly met.
pub fn Game.end_day(edit self, day: Day) -> List<Goal> {
  require day.is_over() and @is_today(day)
  claim @cash == old @cash + day.profit() + result.sum(goal => goal.grant())
  claim @goals_met == old @goals_met + result

  // A goal is paid for just once, on the first night that it's met.
  claim every goal: Goal {
    spec is_due = goal.is_met_by(Report(day).whole_day, old @run) and not (old @goals_met).has(goal)
    result.count_of(goal) == Int(is_due)
  }

  // The run grows on a day that carries every load, and any other day ends it.
  spec is_full_day = every cargo: Cargo { day.has_carried(cargo) }
  claim @run == if is_full_day { old @run + 1 } else { 0 }
  claim result.has(:haulage) == (@run >= 3 and not (old @goals_met).has(:haulage))

  // The day's own spring runs on for eight hours, and what would pass the brim is lost for good.
  claim @water == min(day.water.level + 8 * day.spring, day.water.capacity)
  claim day.water.level <= @water <= works.reservoir_capacity(@built)

  // Habits grow only from today's rides.
  spec books = Report(day)
  claim every crowd: Crowd {
    every hour in 0..hour_count {
      spec is_unused = every near in 0..hour_count {
        (near - hour).abs() > 1 or books.rode(crowd, near) == 0
      }

      if is_unused {
        @habits.regulars(crowd, hour) <= (old @habits).regulars(crowd, hour)
      }
    }
  }

  claim @day_number == old @day_number + 1 and @booked.is_empty()
  claim @built == old @built and @timetable == old @timetable

  report = Report(day)
  figures = report.whole_day
  met = Goal.all.filter(goal => not @goals_met.has(goal) and goal.is_met_by(figures, @run))
  @goals_met += met
  @run = run_after(figures, @run)
  @cash += day.profit() + met.sum(goal => goal.grant())
  @habits = @habits.overnight((crowd, hour) => report.rode(crowd, hour))
  @water = min(day.water.level + night_hours * @weather().spring, day.water.capacity)

  @history.push(PastDay {
    number: @day_number,
    rode: figures.rode(),
    walked: figures.walked(),
    balance: figures.balance(),
    profit: day.profit(),
    carried: figures.carried,
  })

  if @history.size > days_remembered { @history.remove(0) }
  @day_number += 1
  @booked = []
  met
}
