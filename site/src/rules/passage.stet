// A passage is a run of whole days, which the music repeats.
import json { Json }
import ./units { ticks_per_day }

pub const farthest_day = 1_000_000
pub const fewest_days = 10
pub const most_days = 3650

pub type Day = Int where -farthest_day <= it <= farthest_day

pub data Passage { from: Day, to: Day } where fewest_days <= to - from <= most_days
pub Passage is Json

// It has the notes after `start`, up to and including `end`. All three of these are in ticks.
pub fn Passage.start(self) -> Int { @from * ticks_per_day }
pub fn Passage.end(self) -> Int { @to * ticks_per_day }
pub fn Passage.length(self) -> Int { @end() - @start() }

// A playhead at either end is inside.
pub fn Passage.holds_playhead(self, time: Int) -> Bool { @start() <= time <= @end() }

pub table End | label: Str {
  from        | "From"
  to          | "To"
}

pub type Refusal = not_whole(End) | too_far(End) | too_short | too_long

pub fn passage_of(from: Int, to: Int) -> Passage {
  claim succeeds == (-1_000_000 <= from and to <= 1_000_000 and from + 10 <= to <= from + 3650)
  claim if succeeds { result.from == from and result.to == to }

  first = Day.of(from) else fail Refusal.too_far(:from)
  last = Day.of(to) else fail Refusal.too_far(:to)
  if last - first < fewest_days { fail Refusal.too_short }
  if last - first > most_days { fail Refusal.too_long }
  Passage { from: first, to: last }
}

// Returns the fewest whole days that take in these ticks.
pub fn passage_around(start: Int, end: Int) -> Passage {
  claim if succeeds {
    result.start() <= start < result.start() + ticks_per_day
      and result.end() - ticks_per_day < end <= result.end()
  }

  passage_of(start.floor_div(ticks_per_day), end.ceil_div(ticks_per_day))
}

pub fn read_passage(from: Str, to: Str) -> Passage {
  passage_of(read_day(from, :from), read_day(to, :to))
}

// A day may be typed as it's printed, with a true minus sign and with commas between its thousands.
fn read_day(typed: Str, end: End) -> Int {
  signed = typed.trim().replace("−", "-")
  groups = (signed.strip_prefix("-") else signed.strip_prefix("+") else signed).split(',').list()
  is_whole = groups.all(group => not group.is_empty() and group.bytes.all(byte => byte.is_digit()))
  if not is_whole or groups[1..].any(group => group.size != 3) { fail Refusal.not_whole(end) }
  signed.replace(",", "").to_int() else fail Refusal.too_far(end)
}
