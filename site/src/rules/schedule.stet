// The schedule says when each note starts, by the speaker's clock. It can be cut short, but
// whatever happens next has to follow on from the notes that are left.
import ./player { Speed }
import ./units { ticks_per_day }

// These are microseconds, as are the clock's readings.
// The speaker needs this long to start a note on time.
pub const notice = 10_000

// Music that has fallen behind starts again this far ahead, so that it waits once and not at each
// note.
pub const head_start = 50_000

// After a change, the old notes go on for this long, which leaves time to book the new ones.
pub const grace = 25_000

// The score is scheduled as far as the tick `reached`. Every start is measured from one origin, so
// roundings don't add up.
pub type Schedule {
  pub readonly speed: Speed,
  pub readonly reached: Int,
  pub readonly origin_time: Int,
  pub readonly origin_start: Int,
}
  claim @origin_time <= @reached

pub fn Schedule.new(speed: Speed) -> Schedule {
  Schedule { speed, reached: 0, origin_time: 0, origin_start: 0 }
}

// This is `start_of` in a proof's numbers, which can't overflow.
pub spec fn Schedule.exact_start_of(self, time: Int) -> Int {
  @origin_start + ((time - @origin_time) * 1000).floor_div(@speed.ticks_per_ms())
}

pub fn Schedule.start_of(self, time: Int) -> Int {
  @origin_start + @speed.micros_for(time - @origin_time)
}

// Says that the two give every note the same start.
pub spec fn Schedule.is_in_step_with(self, other: Schedule) -> Bool {
  identical(self, Schedule { ..other, reached: @reached })
}

// This is how much longer this schedule has waited than an earlier one at the same speed.
pub spec fn Schedule.delay_since(self, earlier: Schedule) -> Int {
  @origin_start - earlier.exact_start_of(@origin_time)
}

// Says that a note with this start is one that has been scheduled. Those up to the origin went by
// an earlier one.
pub spec fn Schedule.has_note(self, time: Int, start: Int) -> Bool {
  time <= @reached
    and if time > @origin_time { start == @exact_start_of(time) } else { start <= @origin_start }
}

// Says that the origin is where it was, or else beyond all that the earlier schedule had.
pub spec fn Schedule.follows(self, earlier: Schedule) -> Bool {
  @reached >= earlier.reached
    and (@is_in_step_with(earlier)
      or (@origin_time >= earlier.reached and @origin_start >= earlier.end()))
}

// Says that this schedule begins as the earlier one's notes up to `moment` end.
pub spec fn Schedule.starts_afresh(self, earlier: Schedule, moment: Int) -> Bool {
  @origin_time == @reached and earlier.origin_start <= @origin_start == min(earlier.end(), moment)
}

// No note that has been scheduled starts after this.
pub fn Schedule.end(self) -> Int { @start_of(@reached) }

pub fn Schedule.time_at(self, clock: Int) -> Int {
  claim clock - 1 <= @start_of(result) <= clock

  @origin_time + @speed.ticks_in(clock - @origin_start)
}

// Schedules the score as far as `time`, and returns the moment at which that sounds.
pub fn Schedule.reach(edit self, time: Int, clock: Int) -> Int {
  proved require time >= @reached
  claim @reached == time and @end() == result and @speed == old @speed and @follows(old self)

  // A note never starts before an earlier one, or too soon for the speaker.
  claim result >= old @end() and result >= clock + notice

  // It keeps its distance on the score, unless that moment has gone. Then all the rest waits too.
  claim if old @start_of(time) >= clock + notice {
    every other: Int { @start_of(other) == old @start_of(other) }
  } else {
    result == clock + head_start
  }

  if @start_of(time) < clock + notice {
    @origin_time = time
    @origin_start = clock + head_start
  }

  @reached = time
  @end()
}

// Drops the notes that start after `moment`. No later cut can drop those that are left.
pub fn Schedule.cut_at(edit self, moment: Int) {
  proved require moment >= @origin_start
  claim @starts_afresh(old self, moment) and @speed == old @speed

  // Many ticks share a microsecond, and the cut never falls between them.
  claim every time: Int {
    (time <= @reached) == (time <= old @reached and (old self).exact_start_of(time) <= moment)
  }

  @reached = min(@reached, @origin_time + @speed.last_tick_in(moment - @origin_start))
  @go_on_from(@reached, @speed)
}

// Once what's scheduled has sounded, the music goes on from `time` at `speed`.
pub fn Schedule.go_on_from(edit self, time: Int, speed: Speed) {
  claim @end() == @origin_start == old @end()
  claim @origin_time == @reached == time and @speed == speed

  self = Schedule { speed, reached: time, origin_time: time, origin_start: @end() }
}

// Any two notes are as far apart as on the score, to within a microsecond.
pub proof fn gaps_match_the_score(schedule: Schedule, first: Int, second: Int) {
  spec ticks_per_second = schedule.speed.days_per_second * ticks_per_day
  spec gap = schedule.start_of(second) - schedule.start_of(first)
  claim (gap - 1) * ticks_per_second < (second - first) * 1_000_000 < (gap + 1) * ticks_per_second
}

pub proof fn a_wait_delays_every_note(earlier: Schedule, later: Schedule, time: Int) {
  require later.speed == earlier.speed

  spec delay = later.delay_since(earlier)
  claim delay - 1 <= later.exact_start_of(time) - earlier.exact_start_of(time) <= delay
}
