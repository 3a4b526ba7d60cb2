// A performance takes the player's notes through the schedule to the speaker.
import ../rules/band { Band }
import ../rules/course { Cue }
import ../rules/player { Player, Speed }
import ../rules/schedule { Schedule, a_wait_delays_every_note, grace, head_start, notice }
import ./pacing { Pacing, pacing_for }
import ./speaker { Speaker, Tone }
import ./waves { Sound }

// The playhead trails the speaker's clock by no more than this many microseconds.
const max_lag = 50_000

// It holds its own band, so that none can take over until the last one's notes are taken back.
pub type Performance {
  pub readonly band: Band,
  pub readonly player: Player,
  pub readonly schedule: Schedule,
}
  // The schedule has got just as far as the player, so no note is left between them.
  claim @schedule.reached == @player.booked

// These are notes that the speaker has been given, and the start of each.
pub data Booking { cues: List<Cue>, starts: List<Int> }

pub fn Performance.new(band: Band, time: Int = 0) -> Performance {
  claim result.player.booked == time and result.player.course == band.course_from(time, time)

  var schedule = Schedule(:normal)
  schedule.go_on_from(time, :normal)
  Performance { band, player: Player(time, course: band.course_from(time, time)), schedule }
}

// Takes back the notes that aren't about to begin, and puts the playhead just past those that are.
// Like the three below, it returns the moment after which the speaker has nothing left to start.
pub fn Performance.pause(edit self) -> Int {
  claim was_cut(old @schedule, result, @player.now) and @player.booked == @player.now
  claim @schedule.starts_afresh(old @schedule, result) and @schedule.speed == old @schedule.speed
  claim identical(@band, old @band) and @player.course == old @player.course

  // It asks for the cut at once, or at the start of music that's waiting to begin.
  claim before Speaker.take_back(after) {
    last read_clock returned clock and after == max(clock + 25_000, old @schedule.origin_start)
  }

  moment = Speaker.take_back(max(read_clock() + grace, @schedule.origin_start))
  @schedule.cut_at(moment)
  @player = Player(@schedule.reached, course: @player.course)
  moment
}

pub fn Performance.set_band(edit self, band: Band) -> Int {
  claim was_cut(old @schedule, result, @player.now) and @player.booked == @player.now
  claim @schedule.starts_afresh(old @schedule, result) and @schedule.speed == old @schedule.speed
  claim identical(@band, band)

  // The sky stays where the cut found it, in whichever round that was.
  claim @player.course == band.course_from(@player.now, (old @player.course).sky_time(@player.now))

  moment = @pause()
  @band = band
  now = @player.now
  @player = Player(now, course: band.course_from(now, @player.course.sky_time(now)))
  moment
}

pub fn Performance.set_speed(edit self, speed: Speed) -> Int {
  claim was_cut(old @schedule, result, @player.now) and @player.booked == @player.now
  claim @schedule.starts_afresh(old @schedule, result) and @schedule.speed == speed
  claim identical(@band, old @band) and @player.course == old @player.course

  moment = @pause()
  @schedule.go_on_from(@player.now, speed)
  moment
}

// This jumps in silence, without sounding the notes on the way. It brings the music's time back
// to the sky's.
pub fn Performance.jump(edit self, time: Int) -> Int {
  claim was_taken_back(result) and @player.now == @player.booked == time
  claim @schedule.starts_afresh(old @schedule, result) and @schedule.speed == old @schedule.speed
  claim identical(@band, old @band) and @player.course == @band.course_from(time, time)

  moment = @pause()
  @schedule.go_on_from(time, @schedule.speed)
  @player = Player(time, course: @band.course_from(time, time))
  moment
}

// Books the notes that are coming up. `elapsed` is the page's microseconds since the last step.
pub fn Performance.step(edit self, elapsed: Int) -> Booking {
  // The speaker gets the band's next notes, from just where the last step stopped, and no others.
  claim @band.plays(@player.course, result.cues, old @player.booked, @player.booked)
  claim was_played(Speaker.play.calls, @band, result.cues, result.starts)

  // They start in that order, after all that was booked before.
  claim are_in_order(old @schedule.end(), result.starts, @schedule.end())

  // The schedule goes on knowing which notes start after any moment, so they can be taken back.
  claim @schedule.follows(old @schedule) and result.starts.size == result.cues.size
  claim every i, cue in result.cues { @schedule.has_note(cue.time, result.starts[i]) }

  // No note is sent too late to start on time, however long the one before it took.
  claim before Speaker.play(_, start) {
    last read_clock returned clock and start is some(moment) and moment >= clock + notice
  }

  // While the clock is short of what was booked before, the rhythm goes on unbroken.
  claim if is_clock_within(old @schedule.end() - notice) {
    keeps_time(old @schedule, @schedule, result.cues, result.starts)
  }

  // The music gets booked far enough ahead to outlast a slow frame, but not without end.
  claim any read_clock returned clock { @schedule.end() >= clock + 299_000 }
  claim every clock: Int {
    if is_clock_within(clock) {
      @schedule.end() <= max(old @schedule.end(), clock + 2_050_000)
    }
  }

  // In steady play, the playhead never moves ahead of what's sounding, or trails it by over 50 ms.
  claim if is_clock_within(old @schedule.end() - notice) {
    shown = @schedule.exact_start_of(@player.now)
    any read_clock returned clock {
      shown >= clock - 50_001 and (shown <= clock or @player.now == old @player.now)
    }
  }

  claim old @player.now <= @player.now <= old @player.booked <= @player.booked
  claim @schedule.speed == old @schedule.speed and identical(@band, old @band)
  claim @player.course == old @player.course

  Pacing { lead, haste } = pacing_for(@band, @schedule.speed)
  clock = read_clock()
  _ = @schedule.reach(@player.booked, clock)

  // The speaker's clock moves in jumps, so the page's own carries the playhead between them.
  heard = (@player.now + @schedule.speed.ticks_in(min(elapsed, lead))).clamp(
    @schedule.time_at(clock - max_lag),
    @schedule.time_at(clock),
  )
  cues = @band.next_cues(edit @player, heard, @schedule.time_at(clock + lead))

  // For the proof: the music ends where it was planned to, plus any wait while it was being booked.
  spec planned = @schedule
  spec planned_end = planned.exact_start_of(@player.booked)
  prove clock + lead - 1 <= planned_end <= max(planned.end(), clock + lead)
  starts = book(edit @schedule, @band, cues, haste)
  spec delay = @schedule.delay_since(planned)
  proof a_wait_delays_every_note(planned, @schedule, @player.booked)
  _ = @schedule.reach(@player.booked, clock)
  prove planned_end + delay - 1 <= @schedule.end() <= planned_end + delay
  prove @schedule.end() >= clock + 299_000
  Booking { cues, starts }
}

// The music goes by the speaker's clock, or by the page's in a browser that has no sound.
fn read_clock() -> Int { Speaker.clock() else Clock.monotonic_micros() }

// The page can stall between any two notes, so the clock is read afresh for each. They go in the
// score's order, so that all the voices wait at the same place.
fn book(edit schedule: Schedule, band: Band, cues: [Cue], haste: Int) -> List<Int> {
  proved require every cue in cues { cue.time >= schedule.reached }
  proved require every i in 1..cues.size { cues[i - 1].time <= cues[i].time }
  claim schedule.reached == (cues.last()?.time else old schedule.reached)
  claim was_played(Speaker.play.calls, band, cues, result)
  claim are_in_order(old schedule.end(), result, schedule.end())
  claim has_only_waited(old schedule, schedule) and schedule.follows(old schedule)
  claim result.size == cues.size
  claim every i, cue in cues { schedule.has_note(cue.time, result[i]) }
  claim if is_clock_within(old schedule.end() - notice) {
    keeps_time(old schedule, schedule, cues, result)
  }

  for cue in cues { Speaker.prepare(tone_for(band, cue, haste).sound) }
  var starts = List<Int>()
  for at, cue in cues {
    invariant schedule.reached == (cues[..at].last()?.time else old schedule.reached)
    invariant are_in_order(old schedule.end(), starts, schedule.end())
    invariant has_only_waited(old schedule, schedule) and schedule.follows(old schedule)
    invariant starts.size == at
    invariant every i, start in starts { schedule.has_note(cues[i].time, start) }
    invariant if is_clock_within(old schedule.end() - notice) {
      keeps_time(old schedule, schedule, cues[..at], starts)
    }

    tone = tone_for(band, cue, haste)
    start = schedule.reach(cue.time, read_clock())
    Speaker.play(tone, start)
    starts.push(start)
  }

  starts
}

pub fn tone_for(band: Band, cue: Cue, haste: Int) -> Tone {
  claim is_tone_of(result, band, cue)

  planet = band.voices[cue.voice].planet
  Tone {
    hue: planet.hue,
    sound: Sound { instrument: planet.instrument, heading: cue.crossing.heading, haste },
    hertz: band.scale.hertz(cue.crossing.pitch),
  }
}

pub spec fn is_tone_of(tone: Tone, band: Band, cue: Cue) -> Bool {
  band.voices.get(cue.voice) is some(voice)
    and tone.hue == voice.planet.hue
    and tone.sound.instrument == voice.planet.instrument
    and tone.sound.heading == cue.crossing.heading
    and identical(tone.hertz, band.scale.hertz(cue.crossing.pitch))
}

pub spec fn was_played(
  calls: [CallOf<Speaker.play>],
  band: Band,
  cues: [Cue],
  starts: [Int],
) -> Bool {
  calls.size == cues.size == starts.size and every i, call in calls {
    is_tone_of(call.args.tone, band, cues[i]) and call.args.start == starts[i]
  }
}

spec fn was_taken_back(moment: Int) -> Bool {
  Speaker.play.calls.size == 0
    and Speaker.take_back.calls.size == 1
    and last Speaker.take_back returned answer
    and answer == moment
}

// Says that of the notes that were booked, the speaker has kept just those up to `time`.
spec fn was_cut(before: Schedule, moment: Int, time: Int) -> Bool {
  was_taken_back(moment)
    and before.origin_time <= time <= before.reached
    and moment >= before.origin_start
    and every other: Int {
      (other <= time) == (other <= before.reached and before.exact_start_of(other) <= moment)
    }
}

spec fn is_clock_within(limit: Int) -> Bool {
  every read_clock returned clock { clock <= limit }
}

// However many stalls there were, the music is put back no further than the latest one called for.
spec fn has_only_waited(before: Schedule, after: Schedule) -> Bool {
  delay = after.delay_since(before)
  after.speed == before.speed
    and after.reached >= before.reached
    and delay >= 0
    and every clock: Int {
      if is_clock_within(clock) { delay <= max(0, clock + head_start - before.end()) }
    }
}

spec fn keeps_time(before: Schedule, after: Schedule, cues: [Cue], starts: [Int]) -> Bool {
  after.is_in_step_with(before)
    and cues.size == starts.size
    and every i, cue in cues { starts[i] == before.start_of(cue.time) }
}

pub spec fn are_in_order(first: Int, starts: [Int], last: Int) -> Bool {
  first <= last
    and starts.all(start => first <= start <= last)
    and every i in 1..starts.size { starts[i - 1] <= starts[i] }
}
