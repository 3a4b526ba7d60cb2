// The transport runs the sky's clock.
import ../rules/crossing { Crossing }
import ../rules/player { Player, Speed }
import ../rules/reversal { Reversal }
import ../rules/ring { Pitch }
import ../rules/system { Hue, Instrument, Planet, Voice }
import ../rules/units { to_days }
import ../sound/speaker { Speaker, Tone }
import ../sound/waves { Sound }
import ./studio

// Notes are booked this far ahead, which covers a few slow frames.
const lead = 150ms

data Solo { voice: Voice, until: Int }

var player = Player(0)
var solo: Solo? = none
var last_step = Clock.monotonic()

pub var is_playing = false
pub var speed = Speed.normal

// This is where the playhead last jumped to. Nothing before it has just been heard.
pub var landed_at = 0

pub live now = @player.now
pub live day = to_days(@now)
pub live soloist = soloist_at(@now)

// A solo lasts for one pass, and is over if its voice is changed in any way.
fn soloist_at(time: Int) -> Hue? {
  Solo { voice, until } = try @solo
  if time <= until and studio.voices.has(voice) { voice.planet.hue } else { none }
}

pub fn is_audible(planet: Planet, time: Int) -> Bool {
  if soloist_at(time) is some(hue) { planet.hue == hue } else { not planet.is_muted }
}

pub fn play() {
  Speaker.wake()
  @last_step = Clock.monotonic()
  @is_playing = true
}

pub fn pause() {
  @is_playing = false
  catch_up()
}

pub fn toggle() {
  if @is_playing { pause() } else { play() }
}

pub fn set_speed(chosen: Speed) {
  @speed = chosen
  catch_up()
}

// This jumps in silence, without sounding the notes on the way.
pub fn seek(time: Int) {
  @player = Player(time)
  @landed_at = time
  @solo = none
}

pub fn toggle_solo(voice: Voice, reversal: Reversal) {
  if @soloist == voice.planet.hue {
    @solo = none
    return
  }

  seek(reversal.enters)
  @solo = Solo { voice, until: reversal.leaves }
  play()
}

// Sounds one note at once, so that a person can hear what they've just chosen.
pub fn audition(pitch: Pitch, instrument: Instrument = :bell) {
  Speaker.wake()
  sound = Sound { instrument, heading: :forward }
  Speaker.play(Tone { hue: studio.home.hue, sound, hertz: studio.scale.hertz(pitch) })
}

// The notes that are booked will sound anyway, so the playhead steps past them.
fn catch_up() { @player = Player(@player.booked) }

fn step() {
  moment = Clock.monotonic()
  elapsed = min(moment - @last_step, lead)
  @last_step = moment
  parts =
    @player.advance(studio.voices, studio.ring, @speed.ticks_in(elapsed), @speed.ticks_in(lead))
  for i, voice in studio.voices {
    for crossing in parts[i] {
      if is_audible(voice.planet, crossing.time) { Speaker.play(tone_for(voice.planet, crossing)) }
    }
  }
}

fn tone_for(planet: Planet, crossing: Crossing) -> Tone {
  Tone {
    hue: planet.hue,
    sound: Sound {
      instrument: planet.instrument,
      heading: crossing.heading,
      is_brief: @speed is :fast | :fastest,
    },
    hertz: studio.scale.hertz(crossing.pitch),
    delay: @speed.seconds_for(crossing.time - @now),
  }
}

task follow_frames {
  run while @is_playing

  loop {
    step()
    _ = await Window.next_frame()
  }
}

// A hidden tab gets no frames, so a timer steps in to keep the music going.
task play_unseen {
  run while @is_playing

  loop {
    await sleep(40ms)
    if Clock.monotonic() - @last_step > 30ms { step() }
  }
}
