// These put the sky's times and notes into words.
import ../rules/passage { Passage, Refusal, farthest_day, fewest_days, most_days }
import ../rules/player { Speed }
import ../rules/ring { Note, Slot, angle_of }
import ../rules/scale { Scale }
import ../rules/track { Leg }
import ../rules/units { degree, ticks_per_day }

pub fn day_number(time: Int) -> Text { time.floor_div(ticks_per_day).with_commas() }

pub fn days_of(stretch: Leg) -> Text {
  "days {day_number(stretch.start)} to {day_number(stretch.end)}"
}

pub fn days_of_passage(passage: Passage) -> Text {
  "days {day_number(passage.start())} to {day_number(passage.end())}"
}

pub fn seconds_of(passage: Passage, speed: Speed) -> Text {
  seconds = (F64(passage.to - passage.from) / F64(speed.days_per_second)).to_fixed(2)
  if seconds == "1.00" { "1 second" } else { "{seconds.strip_suffix(".00") else seconds} seconds" }
}

pub fn reason_for(refusal: Refusal) -> Text {
  farthest = farthest_day.with_commas()
  match refusal {
    :not_whole(end) => "{end.label} must be a whole number of days."
    :too_far(end) => "{end.label} must be between −{farthest} and {farthest}."
    :too_short => "To must be at least {fewest_days} days after From."
    :too_long => "To can't be more than {most_days.with_commas()} days after From."
  }
}

// `stretch` is the one that's under way at `now`, or else the next.
pub fn countdown(stretch: Leg, now: Int, coming_repeat: Int?) -> Text {
  if stretch.has_time(now) { return "going backward" }
  if coming_repeat is some(time) and stretch.start >= time { return "turns after the repeat" }
  "turns in {(stretch.start - now).ceil_div(ticks_per_day).with_noun("day", "days")}"
}

pub fn slot_label(slot: Slot) -> Text { "{angle_of(slot) / degree}°" }

pub fn note_label(note: Note, scale: Scale) -> Text {
  "{scale.note_name(note.pitch)} at {slot_label(note.slot)}"
}
