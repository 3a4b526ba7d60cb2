// The transport runs the sky, in time with the speaker's clock.
import ../rules/band { Band, Solo }
import ../rules/crossing { Crossing }
import ../rules/player { Speed }
import ../rules/pass { Pass }
import ../rules/ring { Pitch }
import ../rules/system { Hue, Instrument, Planet, Voice }
import ../rules/units { ticks_per_day, to_days }
import ../sound/performance { Performance }
import ../sound/speaker { Speaker, Tone, sleep_by_sound }
import ../sound/waves { Sound }
import ./links
import ./studio

var solo: Solo? = none

live band = Band(studio.piece, solo: @solo)

var performance = Performance(@band, time: studio.piece.start())
var last_step = Clock.monotonic()

// This is the tick at which the music was last cut, until a frame has shown the playhead there.
var cut_at: Int? = none

pub var is_playing = false
pub var is_waiting_for_sound = false

// A note is remembered for a while of the music's time, so it stays when the sky stands still.
pub const memory_time = 10 * ticks_per_day

pub data Played { hue: Hue, time: Int, crossing: Crossing }

// These are the latest notes that the speaker was given, some of which are still to sound.
var played = List<Played>()
pub live just_heard = @played.filter(note => @music_time - memory_time < note.time <= @music_time)

pub live speed = @performance.schedule.speed

// The music comes first, so the page draws less while this is true.
pub live is_hurrying = @is_playing and @speed.is_hurried()

// The music's time counts on through each repeat, while `now` goes back with the sky.
pub live music_time = @cut_at else @performance.player.now
pub live now = @performance.player.course.sky_time(@music_time)
pub live coming_repeat = @performance.player.course.repeated?.end()
pub live day = to_days(@now)
pub live soloist = @band.soloist_at(@music_time)

pub fn is_audible(planet: Planet) -> Bool { @band.is_audible(planet, @music_time) }

pub fn play() {
  Speaker.wake()
  @last_step = Clock.monotonic()
  @is_playing = true
}

pub fn pause() {
  @is_playing = false
  cut(it => it.pause())
}

pub fn toggle() {
  if @is_playing { pause() } else { play() }
}

pub fn set_speed(chosen: Speed) {
  if chosen != @speed { cut(it => it.set_speed(chosen)) }
}

pub fn seek(time: Int) {
  cut(it => it.jump(time))
  @played.clear()
  @solo = none
}

pub fn rewind() { seek(studio.piece.start()) }

pub fn toggle_solo(voice: Voice, pass: Pass) {
  if @soloist == voice.planet.hue {
    @solo = none
    return
  }

  seek(pass.enters)
  @solo = Solo { voice, until: pass.leaves }
  play()
}

// Sounds one note at once, so that a person can hear what they've just chosen.
pub fn audition(pitch: Pitch, instrument: Instrument = :bell) {
  Speaker.wake()
  sound = Sound { instrument, heading: :forward }
  Speaker.play(Tone { hue: studio.home.hue, sound, hertz: studio.scale.hertz(pitch) }, none)
}

// Makes a change that cuts the music, which takes back the notes that are booked after that.
fn cut(make_change: fn(edit Performance) -> Int) {
  // The speaker has vars of its own, so it can't be called in the middle of editing one here.
  var changed = @performance
  _ = make_change(edit changed)
  @performance = changed
  @played.retain(note => note.time <= changed.player.now)

  // Nothing is booked beyond the cut, which may come before the next frame does. Starting the task
  // afresh takes a step at once, before the page is drawn, and only if it's playing.
  follow_frames.restart()
  show_cut()
}

// A new score can be slow to draw, and the music doesn't wait for it.
action show_cut() {
  restart if running

  @cut_at = @performance.player.now
  if Window.is_visible() {
    _ = await Window.next_frame()
    await sleep(0s)
  }

  @cut_at = none
}

fn step() {
  moment = Clock.monotonic()
  var stepped = @performance
  booking = stepped.step((moment - @last_step).micros())
  @performance = stepped
  @last_step = moment

  forgotten = stepped.player.now - memory_time
  @played.retain(note => note.time > forgotten)
  for cue in booking.cues {
    hue = stepped.band.voices[cue.voice].planet.hue
    @played.push(Played { hue, time: cue.time, crossing: cue.crossing })
  }
}

// These tasks run in order and before the page is drawn, so the cut comes first, and just once.

// A solo whose voice has changed stays over, even if that's put back as it was.
task forget_solo {
  run while @solo is some(solo) and not studio.voices.has(solo.voice)

  @solo = none
}

// A link that's pasted into the open page doesn't reload it.
task start_link {
  restart on links.linked

  if links.linked is not none { rewind() }
}

task follow_band {
  restart on @band

  was = @performance.band.passage
  cut(it => it.set_band(@band))
  if studio.passage is some(passage) and was != passage and not passage.holds_playhead(@now) {
    rewind()
  }
}

task follow_frames {
  run while @is_playing

  loop {
    step()
    _ = await Window.next_frame()
  }
}

// A hidden tab gets no frames, so the sound's own clock steps in to keep the music going.
task play_unseen {
  run while @is_playing

  loop {
    await sleep_by_sound(40ms)
    if Clock.monotonic() - @last_step > 30ms { step() }
  }
}

// This counts its own sleeps, so that a stalled page isn't taken for a clock that's held.
task watch_clock {
  run while @is_playing

  on_exit(() => @is_waiting_for_sound = false)
  var reading = Speaker.clock(), waited = 0s
  loop {
    await sleep(50ms)
    latest = Speaker.clock()
    waited = if latest is not none and latest == reading { waited + 50ms } else { 0s }
    reading = latest
    @is_waiting_for_sound = waited >= 1s
  }
}
