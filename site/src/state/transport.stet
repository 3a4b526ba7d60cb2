// The transport runs the sky, in time with the speaker's clock.
import ../rules/crossing { Crossing }
import ../rules/player { Player, Speed }
import ../rules/reversal { Reversal }
import ../rules/ring { Pitch }
import ../rules/schedule { Schedule, lead }
import ../rules/system { Hue, Instrument, Planet, Voice }
import ../rules/units { to_days }
import ../sound/speaker { Speaker, Tone }
import ../sound/waves { Sound }
import ./studio

// The playhead trails the speaker's clock by no more than this many microseconds.
const max_lag = 50_000

data Solo { voice: Voice, until: Int }

var player = Player(0)
var schedule = Schedule(:normal)
var solo: Solo? = none
var last_step = Clock.monotonic()

pub var is_playing = false

// This is where the playhead last jumped to. Nothing before it has just been heard.
pub var landed_at = 0

pub live speed = @schedule.speed
pub live now = @player.now
pub live day = to_days(@now)
pub live soloist = soloist_at(@now)

// A solo lasts for one pass, and is over if its voice is changed in any way.
fn soloist_at(time: Int) -> Hue? {
  Solo { voice, until } = try @solo
  if time <= until and studio.voices.has(voice) { voice.planet.hue } else { none }
}

pub fn is_audible(planet: Planet, time: Int) -> Bool {
  if soloist_at(time) is some(hue) { planet.hue == hue } else { not planet.is_muted }
}

pub fn play() {
  Speaker.wake()
  @last_step = Clock.monotonic()
  @is_playing = true
}

pub fn pause() {
  @is_playing = false
  catch_up()
}

pub fn toggle() {
  if @is_playing { pause() } else { play() }
}

pub fn set_speed(chosen: Speed) {
  @schedule.go_on_from(@player.booked, chosen)
  catch_up()
}

// This jumps in silence, without sounding the notes on the way.
pub fn seek(time: Int) {
  @player = Player(time)
  @schedule.go_on_from(time, @speed)
  @landed_at = time
  @solo = none
}

pub fn toggle_solo(voice: Voice, reversal: Reversal) {
  if @soloist == voice.planet.hue {
    @solo = none
    return
  }

  seek(reversal.enters)
  @solo = Solo { voice, until: reversal.leaves }
  play()
}

// Sounds one note at once, so that a person can hear what they've just chosen.
pub fn audition(pitch: Pitch, instrument: Instrument = :bell) {
  Speaker.wake()
  sound = Sound { instrument, heading: :forward }
  Speaker.play(Tone { hue: studio.home.hue, sound, hertz: studio.scale.hertz(pitch) }, none)
}

// The notes that are booked will sound anyway, so the playhead steps past them.
fn catch_up() { @player = Player(@player.booked) }

fn read_clock() -> Int { Speaker.clock() else Clock.monotonic_micros() }

fn step() {
  clock = read_clock()
  _ = @schedule.reach(@player.booked, clock)

  // The speaker's clock moves in jumps, so the page's own carries the playhead between them.
  moment = Clock.monotonic()
  heard = (@now + @speed.ticks_in(min((moment - @last_step).micros(), lead))).clamp(
    @schedule.time_at(clock - max_lag),
    @schedule.time_at(clock),
  )
  @last_step = moment
  parts = @player.advance(studio.voices, studio.ring, heard, @schedule.time_at(clock + lead))

  var notes = List<(Int, Tone)>()
  for i, voice in studio.voices {
    for crossing in parts[i] {
      if is_audible(voice.planet, crossing.time) {
        notes.push((crossing.time, tone_for(voice.planet, crossing)))
      }
    }
  }

  book(notes)
  _ = @schedule.reach(@player.booked, clock)
}

// The page can stall between any two notes, so the clock is read afresh for each. They go in the
// score's order, so that all the voices wait at the same place.
fn book(notes: [(Int, Tone)]) {
  for (_, tone) in notes { Speaker.prepare(tone.sound) }
  for (time, tone) in notes.sorted_by(note => note.0) {
    Speaker.play(tone, @schedule.reach(time, read_clock()))
  }
}

fn tone_for(planet: Planet, crossing: Crossing) -> Tone {
  Tone {
    hue: planet.hue,
    sound: Sound {
      instrument: planet.instrument,
      heading: crossing.heading,
      is_brief: @speed is :fast | :fastest,
    },
    hertz: studio.scale.hertz(crossing.pitch),
  }
}

task follow_frames {
  run while @is_playing

  loop {
    step()
    _ = await Window.next_frame()
  }
}

// A hidden tab gets no frames, so a timer steps in to keep the music going.
task play_unseen {
  run while @is_playing

  loop {
    await sleep(40ms)
    if Clock.monotonic() - @last_step > 30ms { step() }
  }
}
