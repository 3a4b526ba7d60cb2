// A planet's track is its path among the stars as home sees it: forward, a little way back, and
// forward again. The notes that sound and the reversals that are marked both come from it.
import ./orbit { Orbit, Sightline }
import ./units { to_angle, to_days, to_ticks }

pub type Heading = forward | backward

// A leg runs one way, from one standstill to the next. `start` and `end` are ticks. `from` and `to`
// are angles, which go on counting past a full turn, so each trip round the sky has its own.
pub data Leg { start: Int, end: Int, from: Int, to: Int }

pub fn Leg.heading(self) -> Heading {
  if @to < @from { :backward } else { :forward }
}

// A standstill belongs to the leg that arrives at it, and not to the one that leaves.
pub fn Leg.has_time(self, time: Int) -> Bool { @start < time <= @end }
pub fn Leg.has_angle(self, angle: Int) -> Bool { @from < angle <= @to or @to <= angle < @from }

// A passage can be over 16,000 laps from day 0, so a lap's advance is kept to this many parts of an
// angle's unit. Its period needn't be, since a planet barely moves near a standstill.
const parts_per_unit = 1_000_000
type Parts = Int where 0 <= it < parts_per_unit

// Each backward stretch is like `first`, but `period` later than the last, and further on by
// `advance` and its `parts`.
pub type Track {
  pub readonly sightline: Sightline,
  first: Leg,
  period: Int,
  advance: Int,
  parts: Parts,
}
  claim 0 < @first.end - @first.start < @period
  // Two backward stretches never share a piece of the track.
  claim 0 < @first.from - @first.to < @advance

// Returns none if the two share an orbit, and so never overtake.
pub fn track_from(home: Orbit, planet: Orbit) -> Track? {
  claim (result is none) == (home.radius == planet.radius)
  claim if result is some(track) { track.sightline.ends() == (home, planet) }

  if home.radius == planet.radius { return none }
  sightline = Sightline(home, planet)
  first_day = sightline.overtaking_day() - sightline.days_backward() / 2.0
  last_day = first_day + sightline.days_backward()
  first = Leg {
    start: to_ticks(first_day),
    end: to_ticks(last_day),
    from: to_angle(sightline.direction(first_day)),
    to: to_angle(sightline.direction(last_day)),
  }

  period = to_ticks(sightline.days_per_lap())
  in_parts = to_angle(sightline.degrees_per_lap() * F64(parts_per_unit))
  (advance, parts) = (in_parts.floor_div(parts_per_unit), in_parts.floor_mod(parts_per_unit))
  if not (0 < first.end - first.start < period and 0 < first.from - first.to < advance) {
    panic("the range of radii keeps backward stretches apart")
  }

  Track { sightline, first, period, advance, parts }
}

fn Track.advance_in(self, laps: Int) -> Int {
  laps * @advance + (laps * @parts).floor_div(parts_per_unit)
}

// The legs are numbered in order of time, without end either way. The even ones go backward.
pub fn Track.leg(self, number: Int) -> Leg {
  claim result.start < result.end
  claim if number.floor_mod(2) == 0 { result.to < result.from } else { result.from < result.to }

  laps = number.floor_div(2)
  (later, further) = (laps * @period, @advance_in(laps))
  back = Leg {
    start: @first.start + later,
    end: @first.end + later,
    from: @first.from + further,
    to: @first.to + further,
  }

  if number.floor_mod(2) == 0 { return back }
  next_from = @first.from + @advance_in(laps + 1)
  Leg { start: back.end, end: back.start + @period, from: back.to, to: next_from }
}

// Returns the number of the leg that the planet is on.
pub fn Track.leg_number_at(self, time: Int) -> Int {
  claim @leg(result).has_time(time)
  claim every number: Int { @leg(number).has_time(time) == (number == result) }

  laps = (time - @first.start - 1).floor_div(@period)
  if time <= @first.end + laps * @period { 2 * laps } else { 2 * laps + 1 }
}

// Says whether this is one of the track's backward stretches.
pub spec fn Track.is_stretch(self, leg: Leg) -> Bool {
  leg.to < leg.from and any number: Int { @leg(number) returns _ and @leg(number) == leg }
}

// Returns the backward stretch that's under way, or else the one that comes next.
pub fn Track.next_stretch(self, time: Int) -> Leg {
  claim result.heading() == :backward and time <= result.end
  claim @is_stretch(result)

  // None is skipped: any other stretch that isn't over yet begins after this one has ended.
  claim every other: Leg {
    if @is_stretch(other) and time <= other.end { other == result or result.end < other.start }
  }

  number = @leg_number_at(time)
  @leg(number + number.floor_mod(2))
}

pub spec fn is_marked(stretches: [Leg], time: Int) -> Bool {
  stretches.any(leg => leg.start < time <= leg.end)
}

// Returns the backward stretches that are under way at any time from `from` to `to`.
pub fn Track.stretches(self, from: Int, to: Int) -> List<Leg> {
  claim every stretch: Leg {
    result.has(stretch) == (@is_stretch(stretch) and from <= stretch.end and stretch.start < to)
  }

  claim every i in 1..result.size { result[i - 1].end < result[i].start }

  // A moment is marked if, and only if, the planet is going backward then.
  claim every time in from..=to {
    every number: Int {
      if @leg(number) returns current and current.has_time(time) {
        is_marked(result, time) == (current.heading() == :backward)
      }
    }
  }

  var found = List<Leg>()
  first = @leg_number_at(from)
  for number in first..=@leg_number_at(to) {
    invariant every leg in found { @is_stretch(leg) and from <= leg.end and leg.start < to }
    invariant every i in 1..found.size { found[i - 1].end < found[i].start }
    invariant every other: Int {
      if @leg(other) returns leg {
        found.has(leg) == (first <= other < number and leg.to < leg.from)
      }
    }

    invariant every time: Int {
      every other: Int {
        if @leg(other) returns current and current.has_time(time) {
          is_marked(found, time) == (first <= other < number and current.heading() == :backward)
        }
      }
    }

    leg = @leg(number)
    if leg.heading() == :backward { found.push(leg) }
  }

  found
}

// Returns the tick at which the planet reaches `angle` on a leg. The search always starts from the
// whole leg, so its answer doesn't depend on how the playing is cut into frames.
pub fn Track.time_at(self, number: Int, angle: Int) -> Int {
  claim @leg(number).has_time(result)

  // On that tick the line of sight has got to the angle, and on the one before it hadn't. Where a
  // rounding leaves no such tick, it's the leg's first or last.
  spec whole = @leg(number)
  claim result == whole.end or is_there(@sightline, whole.heading(), angle, result)
  claim result - 1 == whole.start or not is_there(@sightline, whole.heading(), angle, result - 1)

  leg = @leg(number)
  search(@sightline, leg.heading(), angle, leg.start, leg.end)
}

pub spec fn Track.reaches(self, number: Int, angle: Int, time: Int) -> Bool {
  @time_at(number, angle) returns _ and @time_at(number, angle) == time
}

spec fn is_there(sightline: Sightline, heading: Heading, angle: Int, time: Int) -> Bool {
  seen = angle_at(sightline, time)
  if heading == :forward { seen >= angle } else { seen <= angle }
}

fn search(sightline: Sightline, heading: Heading, angle: Int, early: Int, late: Int) -> Int {
  require early < late
  claim early < result <= late
  claim result == late or is_there(sightline, heading, angle, result)
  claim result - 1 == early or not is_there(sightline, heading, angle, result - 1)

  if late - early == 1 { return late }
  middle = early + (late - early) / 2
  if heading.has_reached(angle_at(sightline, middle), angle) {
    search(sightline, heading, angle, early, middle)
  } else {
    search(sightline, heading, angle, middle, late)
  }
}

// Returns `time_at`, but only if that's after `from` and no later than `to`. A frame holds few of a
// leg's notes, and this gives up on the rest within a step or two.
pub fn Track.time_within(self, number: Int, angle: Int, from: Int, to: Int) -> Int? {
  claim if @time_at(number, angle) returns time {
    result == (if from < time <= to { some(time) } else { none })
  }

  leg = @leg(number)
  var early = leg.start, late = leg.end
  while from < late and early < to {
    invariant early < late
    invariant if @time_at(number, angle) returns time {
      search(@sightline, leg.heading(), angle, early, late) returns _
        and search(@sightline, leg.heading(), angle, early, late) == time
    }

    if late - early == 1 { return @time_at(number, angle) }
    middle = early + (late - early) / 2
    if leg.heading().has_reached(angle_at(@sightline, middle), angle) {
      late = middle
    } else {
      early = middle
    }
  }

  none
}

fn angle_at(sightline: Sightline, time: Int) -> Int { to_angle(sightline.direction(to_days(time))) }

// Says whether a planet that's going this way, and is now at `seen`, has got as far as `angle`.
pub fn Heading.has_reached(self, seen: Int, angle: Int) -> Bool {
  if self == :forward { seen >= angle } else { seen <= angle }
}

// Each leg takes up where the last one left off.
pub proof fn legs_join(track: Track, number: Int, next: Int) {
  require next == number + 1

  claim track.leg(number).end == track.leg(next).start
  claim track.leg(number).to == track.leg(next).from
}

pub proof fn legs_are_in_order(track: Track, earlier: Int, later: Int) {
  claim if earlier < later { track.leg(earlier).end <= track.leg(later).start }
}

// An angle strictly inside a backward stretch is on that leg and its two neighbors, and no other.
pub proof fn three_legs_share_a_stretch(track: Track, back: Int, angle: Int, other: Int) {
  require track.leg(back).to < angle < track.leg(back).from

  claim track.leg(other).has_angle(angle) == (back - 1 <= other <= back + 1)
}

// A planet meets the angles on a leg in the order that it's going, however the floats round. So a
// backward stretch plays its phrase in reverse.
pub proof fn angles_are_met_in_order(track: Track, number: Int, nearer: Int, farther: Int) {
  require track.leg(number).heading().has_reached(farther, nearer)

  claim track.time_at(number, nearer) <= track.time_at(number, farther)

  leg = track.leg(number)
  search_keeps_order(track.sightline, leg.heading(), nearer, farther, leg.start, leg.end)
}

proof fn search_keeps_order(
  line: Sightline,
  heading: Heading,
  nearer: Int,
  farther: Int,
  early: Int,
  late: Int,
) {
  require early < late, heading.has_reached(farther, nearer)
  decreases late - early

  claim search(line, heading, nearer, early, late) <= search(line, heading, farther, early, late)

  if late - early > 1 {
    middle = early + (late - early) / 2
    search_keeps_order(line, heading, nearer, farther, early, middle)
    search_keeps_order(line, heading, nearer, farther, middle, late)
  }
}
