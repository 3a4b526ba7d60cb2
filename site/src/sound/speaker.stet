// The speaker is a port, so that a test can listen to just what a person would hear.
import browser
import ../rules/schedule { notice }
import ../rules/system { Hue }
import ./waves { Sound, echo_size, middle_hertz, room_echo, sample_rate }

pub data Tone { hue: Hue, sound: Sound, hertz: F64 }

pub port Speaker {
  // A browser allows sound only after a click or a key press, so call this from one.
  wake()

  // This counts microseconds. It stands still while the sound is held, as by a phone call, and
  // is none in a browser that has no sound.
  clock() -> Int?

  // A sound is slow to make the first time, so call this before choosing when it starts.
  prepare(sound: Sound)

  // The tone starts when the clock reads `start`, or at once if that's none.
  play(tone: Tone, start: Int?)

  // Silences just the tones that start after the moment that it returns. That's `after`, unless the
  // page stalls until a later tone has begun.
  take_back(after: Int) -> Int
    guarded claim result >= after
}

pub data WebAudio {}

pub WebAudio is Speaker {
  fn wake(self) { open_room() }
  fn clock(self) -> Int? { context_micros() }
  fn prepare(self, sound: Sound) { prepare_buffer(sound) }
  fn play(self, tone: Tone, start: Int?) { start_tone(tone, start) }
  fn take_back(self, after: Int) -> Int { stop_tones(after) }
}

// Each hue has its own seat, from left to right.
data Room { context: AudioContext, seats: List<StereoPannerNode> }

data Coming { source: AudioBufferSourceNode, start: Int }

const pans = [0.55, -0.45, 0.3, -0.1, 0.1, -0.65]

var room: Room? = none
var waiting: AudioBufferSourceNode? = none
var coming = Deque<Coming>()
var buffers = Map<Sound, AudioBuffer>()

fn open_room() {
  if @room is none and window.supports("AudioContext") { @room = build_room() }
  resume()
}

action resume() {
  restart if running

  context = @room?.context else return
  await context.resume() catch _ { Log.line("The browser wouldn't start the sound.") }
}

fn build_room() -> Room {
  context = AudioContext(sample_rate: sample_rate)
  Room { context, seats: seats_in(context) }
}

// The tape uses this too, and `source_for`, so that a saved file sounds as the page does.
pub fn seats_in(context: BaseAudioContext) -> List<StereoPannerNode> {
  echo = AudioBuffer(length: echo_size, number_of_channels: 2, sample_rate: sample_rate)
  for ear in 0..2 { echo.copy_to_channel(room_echo(ear), ear) }

  // The limiter keeps a crowded sky at top speed from overloading the output.
  limiter = DynamicsCompressorNode(context, threshold: -14, knee: 8, ratio: 16, attack: 0.002)
  mix = GainNode(context, gain: 0.2)
  reverb = ConvolverNode(context, buffer: echo)
  mix.connect(limiter)
  mix.connect(reverb)
  reverb.connect(limiter)
  limiter.connect(context.destination)

  seats = pans.map(pan => StereoPannerNode(context, pan: pan))
  for seat in seats { seat.connect(mix) }
  seats
}

// This is Web Audio's own clock. There's none until the room has been built.
fn context_micros() -> Int? {
  context = try @room?.context
  (context.current_time * 1e6).round().to_int_clamped()
}

// A browser slows `sleep` in a quiet tab that's hidden, to as little as once a minute, but it still
// says at once when a source has ended. So this waits by playing a source whose samples are zero.
pub fn sleep_by_sound(time: Duration) {
  context = @room?.context else return await sleep(time)
  silence = ConstantSourceNode(context, offset: 0)
  silence.connect(context.destination)
  on_exit(() => silence.disconnect())
  silence.start()
  silence.stop(context.current_time + F64(time.micros()) / 1e6)
  _ = await silence.next_ended()
}

fn prepare_buffer(sound: Sound) {
  if @room is not none { _ = buffer_for(sound) }
}

fn buffer_for(sound: Sound) -> AudioBuffer {
  if @buffers.get(sound) is some(made) { return made }
  wave = sound.wave()
  buffer = AudioBuffer(length: wave.size, sample_rate: sample_rate)
  buffer.copy_to_channel(wave, 0)
  @buffers[sound] = buffer
  buffer
}

pub fn source_for(
  context: BaseAudioContext,
  seats: [StereoPannerNode],
  tone: Tone,
) -> AudioBufferSourceNode {
  source = AudioBufferSourceNode(
    context,
    buffer: buffer_for(tone.sound),
    playback_rate: tone.hertz / middle_hertz,
  )
  source.connect(seats[Int(tone.hue)])
  source
}

fn start_tone(tone: Tone, start: Int?) {
  Room { context, seats } = @room else return

  // While the clock is held, tones with no start would pile up, and then all go off at once. So
  // they're dropped, except that the latest one waits for the sound to start for the first time.
  is_held = start is none and context.state != :running
  if is_held and context.current_time > 0.0 { return }
  source = source_for(context, seats, tone)
  source.start(if start is some(micros) { F64(micros) / 1e6 } else { context.current_time })
  if is_held and replace(edit @waiting, source) is some(earlier) { earlier.stop() }
  if start is some(micros) { remember(Coming { source, start: micros }) }
}

fn remember(tone: Coming) {
  clock = context_micros() else return
  while @coming.first() is some(oldest) and oldest.start < clock { _ = @coming.pop_front() }
  @coming.push_back(tone)
}

// The latest goes first, so that a stall leaves no gap in what's kept, and cuts no tone short.
fn stop_tones(after: Int) -> Int {
  while @coming.last()?.start is some(start) and start > after {
    if context_micros() is some(clock) and start < clock + notice { return start }
    while @coming.last()?.start == start and @coming.pop_back() is some(tone) { tone.source.stop() }
  }

  after
}
