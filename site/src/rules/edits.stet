// Undo and Redo for a timetable whose hours pass, and can't be changed once they have.
import extra/undo
import ./timetable { Timetable, hour_count }

pub type Edits { history: undo.History<Timetable> }

pub type Way = undo | redo

// Where an Undo or a Redo leads.
pub data Retraced { edits: Edits, plan: Timetable }

pub fn Edits.new() -> Edits { Edits { history: undo.History<Timetable>.new() } }

// Notes a change from `before`. One that `is_continued` joins the latest step, unless that step has
// been undone or forgotten.
pub fn Edits.note(edit self, before: Timetable, is_continued: Bool) {
  if is_continued and @history.can_undo() and not @history.can_redo() { return }
  @history.record(before)
}

// Passes over any step that changed only hours before `first_hour`, and is none if that's all of
// them.
pub fn Edits.retrace(self, way: Way, plan: Timetable, first_hour: Int) -> Retraced? {
  // The hours that are past stay as they were, and something else changes.
  claim if result is some(step) {
    step.plan != plan and every hour in 0..hour_count {
      hour >= first_hour or step.plan.hours[hour] == plan.hours[hour]
    }
  }

  var history = copy @history, wanted = copy plan
  loop {
    has_moved = match way {
      :undo => history.undo(edit wanted)
      :redo => history.redo(edit wanted)
    }

    if not has_moved { return none }
    if plan.changed_to(wanted, first_hour) is some(changed) {
      return Retraced { edits: Edits { history }, plan: changed }
    }
  }
}
