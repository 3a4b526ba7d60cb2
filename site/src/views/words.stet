// These put the sky's times and notes into words.
import ../rules/ring { Note, Slot, angle_of }
import ../rules/scale { Scale }
import ../rules/track { Leg }
import ../rules/units { degree, ticks_per_day }

pub fn day_number(time: Int) -> Text { time.floor_div(ticks_per_day).with_commas() }

pub fn days_of(stretch: Leg) -> Text {
  "days {day_number(stretch.start)} to {day_number(stretch.end)}"
}

// `stretch` is the one that's under way at `now`, or else the next.
pub fn countdown(stretch: Leg, now: Int) -> Text {
  if stretch.has_time(now) { return "going backward" }
  "turns in {(stretch.start - now).ceil_div(ticks_per_day).with_noun("day", "days")}"
}

pub fn slot_label(slot: Slot) -> Text { "{angle_of(slot) / degree}°" }

pub fn note_label(note: Note, scale: Scale) -> Text {
  "{scale.note_name(note.pitch)} at {slot_label(note.slot)}"
}
