// The game that's being played: what's saved, how far today has got, and the clock that drives it.
import storage
import ./rules/cargo { Cargo }
import ./rules/charter { Goal }
import ./rules/day { Day }
import ./rules/edits { Edits, Retraced }
import ./rules/game { Game }
import ./rules/report { Report }
import ./rules/timetable { Hour, Setting, Timetable, closing_minute }
import ./rules/works { Work }

const minutes_a_second = 4.0

pub table Speed | times: Int {
  stroll        | 1
  brisk         | 3
  flying        | 10
}

// A day that has ended and been saved, and stays on the screen while its figures are read.
pub data Evening { morning: Game, goals: List<Goal> }

// Only mornings are saved, so a day that's left half played starts again.
live saved = storage.slot("railway", Game(), on.outside_change: back_to_morning())

// It's none until the line opens.
var running: Day? = none

// Today as it stood when the timetable was last changed, if the line had opened by then. Rehearsing
// from here gives the same answer as rehearsing from the present, and needn't be done each minute.
var replanned: Day? = none
var edits = Edits()

// In minutes since opening time. It runs smoothly, where the day moves a minute at a time.
pub var clock = 0.0
pub var is_playing = false
pub var speed = Speed.stroll
pub var evening: Evening? = none

pub live current: Game = @evening?.morning else @saved.value
pub live is_save_unreadable = @saved.is_unreadable
pub live town = @current.town()
pub live bookings = @current.bookings()
live dawn = @current.dawn()
pub live today: Day = @running else @dawn
pub live has_opened = @running is not none
pub live this_minute = @clock.floor().to_int_clamped()
pub live this_hour = @this_minute / 60
live undone = @edits.retrace(:undo, @current.timetable, @this_hour)
live redone = @edits.retrace(:redo, @current.timetable, @this_hour)
pub live can_undo = @undone is not none
pub live can_redo = @redone is not none
live gone_back = @current.usual_from(@this_hour)
pub live can_keep = @current.usual != @current.timetable
pub live can_go_back = @gone_back is not none
pub live cash = @current.cash + @today.profit_during(@this_hour)

// The whole of today, as it will go if the timetable stays as it is.
pub live rehearsal = (@replanned else @dawn).played_out(@current.timetable)
pub live forecast = Report(@rehearsal)

// The day has been played up to the clock, and no further.
tested claim if @running is some(day) { day.minute == min(@this_minute + 1, closing_minute) }

// The forecast never disagrees with what has happened, and so in the end it has come true.
tested claim @rehearsal.trips.starts_with(@today.trips)
  and @rehearsal.walkers.starts_with(@today.walkers)

tested claim if @evening is not none { @rehearsal == @today and not @is_playing }

task keep_time {
  run while @is_playing

  var last_frame = await Window.next_frame()
  while @is_playing {
    now = await Window.next_frame()

    // A hidden tab gets no frames, so a long gap counts as a short one.
    seconds = min(now - last_frame, 250.0) / 1000.0
    last_frame = now
    advance_to(@clock + seconds * minutes_a_second * F64(@speed.times))
  }
}

pub fn play_or_pause() {
  if @evening is not none { return }
  @is_playing = not @is_playing
  advance_to(@clock)
}

pub fn set_speed(chosen: Speed) { @speed = chosen }

pub fn skip_to_evening() {
  if @evening is none { advance_to(F64(closing_minute)) }
}

fn advance_to(minute: F64) {
  plan = @current.timetable
  if @running is none { @running = @dawn }
  @clock = min(minute, F64(closing_minute))
  if edit @running is some(day) {
    while not day.is_over() and F64(day.minute) <= @clock { day.play_minute(plan) }
  }

  if @clock >= F64(closing_minute) { close_for_the_night() }
}

fn close_for_the_night() {
  (morning, day) = (copy @current, copy @today)

  // If another tab has changed the game meanwhile, this day no longer belongs to it.
  met = @saved.change(it => if it == morning { some(it.end_day(day)) } else { none })
  goals = met else return back_to_morning()
  @is_playing = false
  @evening = Evening { morning, goals }
}

pub fn back_to_morning() {
  @running = none
  @replanned = none
  @edits = Edits()
  @evening = none
  @is_playing = false
  @clock = 0.0
}

// Sets an hour that isn't yet past, and returns whether that changed anything. A change that
// `is_continued` is undone together with the one before it.
pub fn set(setting: Setting, hour: Hour, value: Int, is_continued: Bool = false) -> ignorable Bool {
  var plan = copy @current.timetable
  plan.set(setting, hour, value)
  if hour < @this_hour or plan == @current.timetable { return false }
  @edits.note(@current.timetable, is_continued)
  adopt(plan)
  true
}

pub fn back_to_usual() {
  plan = copy @gone_back else return
  @edits.note(@current.timetable, is_continued: false)
  adopt(plan)
}

pub fn undo_edit() { retrace(copy @undone) }
pub fn redo_edit() { retrace(copy @redone) }

fn retrace(step: Retraced?) {
  found = step else return
  @edits = found.edits
  adopt(found.plan)
}

fn adopt(plan: Timetable) {
  @replanned = @running

  // If another tab has redrawn the timetable or kept another meanwhile, this tab takes that one and
  // drops its edit.
  (seen, usual) = (copy @current.timetable, copy @current.usual)
  @saved.change(it => if it.timetable == seen and it.usual == usual { it.timetable = copy plan })
}

// Returns false if another tab has redrawn the timetable meanwhile, since the player hasn't seen
// the one that would be kept.
pub fn keep_as_usual() -> Bool {
  seen = copy @current.timetable
  @saved.change(it => {
    if it.timetable != seen { return false }
    it.keep_as_usual()
    true
  })
}

// Works are built only before the line opens, so that a day is run with one set of cars.
pub fn build(work: Work) -> Bool { not @has_opened and @saved.change(it => it.build(work)) }

pub fn set_booked(cargo: Cargo, is_booked: Bool) {
  if @has_opened { return }

  // If another tab has moved on to another day, the offer that this one shows has lapsed.
  seen = copy @current.day_number
  @saved.change(it => if it.day_number == seen { it.set_booked(cargo, is_booked) })
}

pub fn pause() { @is_playing = false }

pub fn start_over() {
  @saved.set(Game())
  back_to_morning()
}
