// The transport runs the sky's clock.
import ../rules/player { Player, Speed }
import ../rules/units { to_days }
import ./studio

// Notes are booked this far ahead, which covers a few slow frames.
const lead = 150ms

var player = Player(0)
var last_step = Clock.monotonic()

pub var is_playing = false
pub var speed = Speed.normal

pub live now = @player.now
pub live day = to_days(@now)

pub fn play() {
  @last_step = Clock.monotonic()
  @is_playing = true
}

pub fn pause() {
  @is_playing = false
  catch_up()
}

pub fn toggle() {
  if @is_playing { pause() } else { play() }
}

pub fn set_speed(chosen: Speed) {
  @speed = chosen
  catch_up()
}

// This jumps in silence, without sounding the notes on the way.
pub fn seek(time: Int) { @player = Player(time) }

// The notes that are booked will sound anyway, so the playhead steps past them.
fn catch_up() { seek(@player.booked) }

fn step() {
  moment = Clock.monotonic()
  elapsed = min(moment - @last_step, lead)
  @last_step = moment
  _ = @player.advance(studio.voices, studio.ring, @speed.ticks_in(elapsed), @speed.ticks_in(lead))
}

task follow_frames {
  run while @is_playing

  loop {
    step()
    _ = await Window.next_frame()
  }
}
