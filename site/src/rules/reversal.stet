// A reversal is a backward stretch together with its pass, which begins when the planet first
// enters that part of the sky, and ends when it leaves for good.
import ./ring { Pitch, Ring }
import ./score { marks_inside }
import ./track { Leg, Track }

pub data Reversal { stretch: Leg, enters: Int, leaves: Int }

// Returns the reversal whose pass is under way, or else the next.
pub fn reversal_at(track: Track, time: Int) -> Reversal {
  number = track.leg_number_at(time)
  latest = number - number.floor_mod(2)
  reversal = reversal_on(track, latest)
  if time <= reversal.leaves { reversal } else { reversal_on(track, latest + 2) }
}

fn reversal_on(track: Track, number: Int) -> Reversal {
  stretch = track.leg(number)
  Reversal {
    stretch,
    enters: track.time_at(number - 1, stretch.to) - 1,
    leaves: track.time_at(number + 1, stretch.from),
  }
}

pub fn Reversal.phrase(self, ring: Ring) -> List<Pitch> {
  marks_inside(@stretch).filter_map(mark => ring.pitch_at(mark))
}

// No stretch has room for more than six notes. Each of these sounds quite different backward.
const phrases: List<Text> = ["012357", "976532", "245879", "758431", "536420", "134689"]

// Fills the stretch with a ready-made phrase, and with a different one each time.
pub fn Reversal.pin_next_phrase(self, edit ring: Ring) {
  marks = marks_inside(@stretch)
  first_mark = marks.first() else return
  pinned = @phrase(ring).map(pitch => "{pitch}").join("")
  current = phrases.find_where(phrase => phrase.first_bytes(marks.size) == pinned) else -1
  ring.pin_tune(first_mark, phrases[(current + 1) % phrases.size].first_bytes(marks.size))
}
