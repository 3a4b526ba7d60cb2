// The browser works on every note from when it's booked until it has died away, and its clock drags
// if there are too many. So the more notes a piece has, the later they're booked and the less long
// they ring.
import ../rules/band { Band }
import ../rules/passage { Passage }
import ../rules/player { Speed }
import ../rules/ring { Pitch, slot_angle }
import ../rules/scale { Scale }
import ../rules/track { Track }
import ../rules/units { to_angle, to_days }
import ./waves { middle_hertz, wave_seconds }

// Together, these take up about two thirds of the core that makes the sound.
const most_waiting = 500.0
const most_ringing = 160.0

// Notes are booked this many microseconds ahead, to cover the slowest frames.
pub const shortest_lead = 300_000
pub const longest_lead = 2_000_000
pub type Lead = Int where shortest_lead <= it <= longest_lead

pub data Pacing { lead: Lead, haste: Int }

pub fn pacing_for(band: Band, speed: Speed) -> Pacing {
  var load = usual_load(band)
  if band.passage is some(passage) {
    repeated = load_of_passage(band, passage)
    load = Load {
      notes: max(load.notes, repeated.notes),
      seconds: max(load.seconds, repeated.seconds),
    }
  }

  days = F64(speed.days_per_second)
  var haste = if speed.is_hurried() { 8 } else { 1 }
  while days * load.seconds / F64(haste) > most_ringing { haste *= 2 }

  lead = 1e6 * most_waiting / (days * load.notes)
  Pacing { lead: lead.to_int_clamped(shortest_lead, longest_lead), haste }
}

// These are the notes in an average day, and all their seconds at full length.
data Load { notes: F64, seconds: F64 }

fn load_of(pitches: [Pitch], scale: Scale, times_per_day: F64) -> Load {
  // A lower note's wave is played more slowly.
  seconds = F64(wave_seconds) * pitches.sum(pitch => middle_hertz / scale.hertz(pitch))
  Load { notes: times_per_day * F64(pitches.size), seconds: times_per_day * seconds }
}

// This goes by the trips that the planets make round the sky. Reversals add a few more notes.
fn usual_load(band: Band) -> Load {
  trips_per_day = band.voices.sum(voice => voice.track.sightline.trips_per_day())
  load_of(band.ring.notes().map(note => note.pitch), band.scale, trips_per_day)
}

// A passage can keep every planet in the fullest part of the ring. This finds the notes that each
// one sweeps over, which is far quicker than finding when.
fn load_of_passage(band: Band, passage: Passage) -> Load {
  (start, end) = (passage.start(), passage.end())
  var pitches = List<Pitch>()
  for voice in band.voices {
    track = voice.track
    for number in track.leg_number_at(start)..=track.leg_number_at(end) {
      leg = track.leg(number)
      (from, to) = (mark_at(track, max(leg.start, start)), mark_at(track, min(leg.end, end)))
      for mark in min(from, to) + 1..=max(from, to) {
        if band.ring.pitch_at(mark) is some(pitch) { pitches.push(pitch) }
      }
    }
  }

  load_of(pitches, band.scale, 1.0 / F64(passage.to - passage.from))
}

fn mark_at(track: Track, time: Int) -> Int {
  to_angle(track.sightline.direction(to_days(time))).floor_div(slot_angle)
}
