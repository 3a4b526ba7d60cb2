// The tape plays tones in a room like the speaker's, as fast as it can and in silence, and makes a
// WAV file of them.
import browser
import worker
import ../files/round { Round }
import ../files/wav { peak_of, wav_frames, wav_header }
import ../rules/schedule { notice }
import ./pacing { pacing_for }
import ./performance { is_tone_of, tone_for }
import ./speaker { Tone, seats_in, source_for }
import ./waves { echo_seconds, sample_rate, wave_seconds }

// Times are in microseconds from the start of the file.
pub data Timed { tone: Tone, start: Int }
pub data Take { tones: List<Timed>, length: Int }

pub fn take_of(round: Round) -> Take {
  // It has each of the round's notes, as the speaker would be given it, at its moment.
  claim result.tones.size == round.cues.size
  claim every i, cue in round.cues {
    is_tone_of(result.tones[i].tone, round.band, cue)
      and result.tones[i].start == round.micros_at(cue.time)
  }

  claim round.micros() + 3_000_000 <= result.length <= round.micros() + 7_000_000

  haste = pacing_for(round.band, round.speed).haste
  tones = round.cues.map(cue => Timed {
    tone: tone_for(round.band, cue, haste),
    start: round.micros_at(cue.time),
  })

  // The lowest note's wave is played at half speed, and its echo follows.
  dying = 2 * wave_seconds * 1_000_000 / haste + echo_seconds * 1_000_000
  Take { tones, length: round.micros() + dying }
}

pub port Tape {
  // Downloads the file, unless the call is stopped first.
  save(recorded: Take, name: Str) within forever -> saved | failed
}

pub data OfflineAudio {}

pub OfflineAudio is Tape {
  fn save(self, recorded: Take, name: Str) -> Tape.save {
    Files.download(await make_file(recorded, name) else return :failed)
    :saved
  }
}

// This goes from 0 to 1 during a recording, and is none at other times.
pub var progress: F64? = none

// The rest of the time goes on writing the samples.
const playing_share = 0.85

// Web Audio's limiter takes a moment to settle, and then delays the sound by 0.006 seconds. Both
// are left out of the file.
const lead_in = 1_000_000
const limiter_delay = 6000

// These keep each turn on the page's thread short, so that the music goes on.
const tones_per_turn = 50
const frames_per_turn = 1 << 18

fn frames_in(micros: Int) -> Int { (micros * sample_rate).ceil_div(1_000_000) }

fn make_file(recorded: Take, name: Str) -> File? {
  @progress = 0.0
  on_exit(() => @progress = none)
  first = frames_in(lead_in + limiter_delay)
  context = OfflineAudioContext(2, first + frames_in(recorded.length), sample_rate) catch _ {
    return none
  }

  on_exit(() => run_out(context))
  (_, sound) = await all(
    () => await play(context, recorded),
    () => await context.start_rendering(),
  ) catch _ {
    return none
  }

  await write(sound, first, name)
}

// Every tone that's waiting slows Web Audio down, so it's stopped now and then and given the next
// few. A browser that can't stop is given them all at once.
fn play(context: OfflineAudioContext, recorded: Take) {
  (seats, tones) = (seats_in(context), recorded.tones)
  if not context.supports("suspend") { return start_tones(context, seats, tones) }

  turns = max(tones.size / tones_per_turn, 20)
  var given = 0
  await context.suspend(0.0)
  for turn in 1..turns {
    stop = recorded.length * turn / turns
    due = tones.partition_point(it => it.start < stop + notice)
    start_tones(context, seats, tones[given..due])
    given = due
    _ = await all(() => await context.suspend(seconds_at(stop)), () => await context.resume())
    @progress = playing_share * F64(turn) / F64(turns)
  }

  start_tones(context, seats, tones[given..])
  await context.resume()
}

fn start_tones(context: OfflineAudioContext, seats: [StereoPannerNode], tones: [Timed]) {
  for timed in tones {
    source_for(context, seats, timed.tone).start(seconds_at(timed.start))
  }
}

fn seconds_at(micros: Int) -> F64 { F64(lead_in + micros) / 1e6 }

// A context can't be closed, and holds all its memory until it gets to its end.
action run_out(context: OfflineAudioContext) {
  overlap if running

  while context.state != :closed {
    await context.resume() catch _ { return }
    await sleep(100ms)
  }
}

fn write(sound: AudioBuffer, first: Int, name: Str) -> File? {
  var peak = 0.0
  for from in first..sound.length by frames_per_turn {
    (left, right) = samples_from(sound, from)
    peak = max(peak, try await worker.run(() => max(peak_of(left), peak_of(right))))
  }

  var parts = [Blob([wav_header(sound.length - first)])].list()
  for from in first..sound.length by frames_per_turn {
    @progress = playing_share + (1.0 - playing_share) * F64(from) / F64(sound.length)
    (left, right) = samples_from(sound, from)
    parts.push(Blob([try await worker.run(() => wav_frames(left, right, peak))]))
  }

  File(parts, name, type: "audio/wav")
}

fn samples_from(sound: AudioBuffer, from: Int) -> (List<F32>, List<F32>) {
  samples = Float32Array(min(frames_per_turn, sound.length - from))
  sound.copy_from_channel(samples, 0, from)
  left = samples.list()
  sound.copy_from_channel(samples, 1, from)
  (left, samples.list())
}
