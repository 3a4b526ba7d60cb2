// The browser works on every note from when it's booked until it has died away, and its clock drags
// if there are too many. So the more notes a piece has, the later they're booked and the less long
// they ring.
import ../rules/band { Band }
import ../rules/player { Speed }
import ./waves { middle_hertz, wave_seconds }

// Together, these take up about two thirds of the core that makes the sound.
const most_waiting = 500.0
const most_ringing = 160.0

// Notes are booked this many microseconds ahead, to cover the slowest frames.
pub const shortest_lead = 300_000
pub const longest_lead = 2_000_000
pub type Lead = Int where shortest_lead <= it <= longest_lead

pub data Pacing { lead: Lead, haste: Int }

// This goes by the trips that the planets make round the sky. Reversals add a few more notes.
pub fn pacing_for(band: Band, speed: Speed) -> Pacing {
  trips_per_day = band.voices.sum(voice => voice.track.sightline.trips_per_day())
  trips = trips_per_day * F64(speed.days_per_second)
  notes = band.ring.notes()

  // A lower note's wave is played more slowly.
  ringing =
    trips * F64(wave_seconds) * notes.sum(note => middle_hertz / band.scale.hertz(note.pitch))
  var haste = if speed.is_hurried() { 8 } else { 1 }
  while ringing / F64(haste) > most_ringing { haste *= 2 }

  lead = 1e6 * most_waiting / (trips * F64(notes.size))
  Pacing { lead: lead.to_int_clamped(shortest_lead, longest_lead), haste }
}
