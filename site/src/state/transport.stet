// The transport runs the sky, in time with the speaker's clock.
import ../rules/band { Band, Cue, Solo }
import ../rules/player { Player, Speed }
import ../rules/reversal { Reversal }
import ../rules/ring { Pitch }
import ../rules/schedule { Schedule, lead }
import ../rules/system { Instrument, Planet, Voice }
import ../rules/units { to_days }
import ../sound/speaker { Speaker, Tone }
import ../sound/waves { Sound }
import ./studio

// The playhead trails the speaker's clock by no more than this many microseconds.
const max_lag = 50_000

var player = Player(0)
var schedule = Schedule(:normal)
var solo: Solo? = none
var last_step = Clock.monotonic()

pub var is_playing = false

// This is where the playhead last jumped to. Nothing before it has just been heard.
pub var landed_at = 0

pub live speed = @schedule.speed
pub live now = @player.now
pub live day = to_days(@now)
live band = Band { voices: studio.voices, ring: studio.ring, scale: studio.scale, solo: @solo }
pub live soloist = @band.soloist_at(@now)

pub fn is_audible(planet: Planet, time: Int) -> Bool { @band.is_audible(planet, time) }

pub fn play() {
  Speaker.wake()
  @last_step = Clock.monotonic()
  @is_playing = true
}

pub fn pause() {
  @is_playing = false
  catch_up()
}

pub fn toggle() {
  if @is_playing { pause() } else { play() }
}

pub fn set_speed(chosen: Speed) {
  @schedule.go_on_from(@player.booked, chosen)
  catch_up()
}

// This jumps in silence, without sounding the notes on the way.
pub fn seek(time: Int) {
  @player = Player(time)
  @schedule.go_on_from(time, @speed)
  @landed_at = time
  @solo = none
}

pub fn toggle_solo(voice: Voice, reversal: Reversal) {
  if @soloist == voice.planet.hue {
    @solo = none
    return
  }

  seek(reversal.enters)
  @solo = Solo { voice, until: reversal.leaves }
  play()
}

// Sounds one note at once, so that a person can hear what they've just chosen.
pub fn audition(pitch: Pitch, instrument: Instrument = :bell) {
  Speaker.wake()
  sound = Sound { instrument, heading: :forward }
  Speaker.play(Tone { hue: studio.home.hue, sound, hertz: studio.scale.hertz(pitch) }, none)
}

// The notes that are booked will sound anyway, so the playhead steps past them.
fn catch_up() { @player = Player(@player.booked) }

fn read_clock() -> Int { Speaker.clock() else Clock.monotonic_micros() }

fn step() {
  clock = read_clock()
  _ = @schedule.reach(@player.booked, clock)

  // The speaker's clock moves in jumps, so the page's own carries the playhead between them.
  moment = Clock.monotonic()
  heard = (@now + @speed.ticks_in(min((moment - @last_step).micros(), lead))).clamp(
    @schedule.time_at(clock - max_lag),
    @schedule.time_at(clock),
  )
  @last_step = moment
  book(@band.next_cues(edit @player, heard, @schedule.time_at(clock + lead)))
  _ = @schedule.reach(@player.booked, clock)
}

// The page can stall between any two notes, so the clock is read afresh for each. They go in the
// score's order, so that all the voices wait at the same place.
fn book(cues: [Cue]) {
  for cue in cues { Speaker.prepare(tone_for(cue).sound) }
  for cue in cues {
    Speaker.play(tone_for(cue), @schedule.reach(cue.crossing.time, read_clock()))
  }
}

fn tone_for(cue: Cue) -> Tone {
  planet = @band.voices[cue.voice].planet
  Tone {
    hue: planet.hue,
    sound: Sound {
      instrument: planet.instrument,
      heading: cue.crossing.heading,
      is_brief: @speed is :fast | :fastest,
    },
    hertz: @band.scale.hertz(cue.crossing.pitch),
  }
}

task follow_frames {
  run while @is_playing

  loop {
    step()
    _ = await Window.next_frame()
  }
}

// A hidden tab gets no frames, so a timer steps in to keep the music going.
task play_unseen {
  run while @is_playing

  loop {
    await sleep(40ms)
    if Clock.monotonic() - @last_step > 30ms { step() }
  }
}
