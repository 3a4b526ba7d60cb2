// The transport runs the sky, in time with the speaker's clock.
import ../rules/band { Band, Solo }
import ../rules/crossing { Crossing }
import ../rules/player { Speed }
import ../rules/reversal { Reversal }
import ../rules/ring { Pitch }
import ../rules/system { Hue, Instrument, Planet, Voice }
import ../rules/units { ticks_per_day, to_days }
import ../sound/performance { Performance }
import ../sound/speaker { Speaker, Tone }
import ../sound/waves { Sound }
import ./studio

var performance = Performance()
var solo: Solo? = none
var last_step = Clock.monotonic()

pub var is_playing = false

// A note is remembered for a while of the sky's time, so it stays when the sky stands still.
pub const memory_time = 10 * ticks_per_day

pub data Played { hue: Hue, crossing: Crossing }

// These are the latest notes that the speaker was given, some of which are still to sound.
var played = List<Played>()
pub live just_heard = @played.filter(note => @now - memory_time < note.crossing.time <= @now)

pub live speed = @performance.schedule.speed
pub live now = @performance.player.now
pub live day = to_days(@now)
live band = Band { voices: studio.voices, ring: studio.ring, scale: studio.scale, solo: @solo }
pub live soloist = @band.soloist_at(@now)

pub fn is_audible(planet: Planet, time: Int) -> Bool { @band.is_audible(planet, time) }

pub fn play() {
  Speaker.wake()
  @last_step = Clock.monotonic()
  @is_playing = true
}

pub fn pause() {
  @is_playing = false
  @performance.pause()
}

pub fn toggle() {
  if @is_playing { pause() } else { play() }
}

pub fn set_speed(chosen: Speed) { @performance.set_speed(chosen) }

pub fn seek(time: Int) {
  @performance.jump(time)
  @played.clear()
  @solo = none
}

pub fn toggle_solo(voice: Voice, reversal: Reversal) {
  if @soloist == voice.planet.hue {
    @solo = none
    return
  }

  seek(reversal.enters)
  @solo = Solo { voice, until: reversal.leaves }
  play()
}

// Sounds one note at once, so that a person can hear what they've just chosen.
pub fn audition(pitch: Pitch, instrument: Instrument = :bell) {
  Speaker.wake()
  sound = Sound { instrument, heading: :forward }
  Speaker.play(Tone { hue: studio.home.hue, sound, hertz: studio.scale.hertz(pitch) }, none)
}

fn step() {
  moment = Clock.monotonic()

  // The speaker has vars of its own, so it can't be called in the middle of editing one here.
  var stepped = @performance
  booking = stepped.step(@band, (moment - @last_step).micros())
  @performance = stepped
  @last_step = moment

  forgotten = @now - memory_time
  @played.retain(note => note.crossing.time > forgotten)
  for cue in booking.cues {
    @played.push(Played { hue: @band.voices[cue.voice].planet.hue, crossing: cue.crossing })
  }
}

task follow_frames {
  run while @is_playing

  loop {
    step()
    _ = await Window.next_frame()
  }
}

// A hidden tab gets no frames, so a timer steps in to keep the music going.
task play_unseen {
  run while @is_playing

  loop {
    await sleep(40ms)
    if Clock.monotonic() - @last_step > 30ms { step() }
  }
}

// A solo that's over stays over, even if its voice is put back as it was.
task forget_solo {
  run while @solo is not none and @soloist is none

  @solo = none
}

// A link that's pasted into the open page doesn't reload it.
task start_link {
  restart on studio.linked

  if studio.linked is not none { seek(0) }
}
