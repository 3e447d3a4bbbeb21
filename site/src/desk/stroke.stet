// One drag or tap along a lane, which sets each hour that it crosses and is undone as one step.
import ../rules/timetable { Hour, Setting, hour_count }
import ../session

pub type Stroke {
  setting: Setting,
  // Where in the window the lane's top was as the stroke began. Measuring from there keeps a level
  // drag level, even if the page is scrolled.
  top: F64,
  // The hour that it last reached.
  pub readonly hour: Hour,
  has_changed: Bool = false,
}

// A stroke that starts at the pointer, and hasn't drawn yet.
pub fn Stroke.new(setting: Setting, pointer: PointerEvent) -> Stroke {
  Stroke { setting, top: pointer.client_y - pointer.y, hour: hour_at(pointer) }
}

// A quick drag skips over hours, so this sets all that lie since the last one.
pub fn Stroke.draw_to(edit self, pointer: PointerEvent) {
  hour = hour_at(pointer)
  first = if hour > @hour { @hour + 1 } else { hour }
  last = if hour < @hour { @hour - 1 } else { hour }
  value = value_at(@setting, (pointer.client_y - @top) / pointer.height)
  for crossed in first..=last {
    if session.set(@setting, crossed, value, is_continued: @has_changed) { @has_changed = true }
  }

  @hour = hour
}

fn hour_at(pointer: PointerEvent) -> Hour {
  (pointer.x / pointer.width * F64(hour_count)).floor().to_int_clamped(0, hour_count - 1)
}

// `depth` is 0 at the top of the lane, and 1 at the bottom.
fn value_at(setting: Setting, depth: F64) -> Int {
  steps = (setting.highest - setting.lowest) / setting.step
  nearest = ((1.0 - depth) * F64(steps)).round().to_int_clamped(0, steps)
  setting.lowest + nearest * setting.step
}
