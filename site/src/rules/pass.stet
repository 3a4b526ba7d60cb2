// A pass is the way in, back and out again through a backward stretch. It begins when the planet
// first enters that part of the sky, and ends when it leaves for good.
import ./crossing { Crossing, is_crossing }
import ./ring { Pitch, Ring, angle_of }
import ./score { is_inside, marks_inside }
import ./track { Leg, Track, angles_are_met_in_order }

pub data Pass { stretch: Leg, enters: Int, leaves: Int }

// The planet enters by the low end of the stretch on the leg before it, and leaves by the high end
// on the leg after. Playing starts just after `enters`, so that's one tick early.
pub spec fn is_pass(track: Track, number: Int, pass: Pass) -> Bool {
  stretch = pass.stretch
  Int.min_value() < number < Int.max_value()
    and track.leg(number) returns _
    and track.leg(number) == stretch
    and stretch.to < stretch.from
    and track.reaches(number - 1, stretch.to, pass.enters + 1)
    and track.reaches(number + 1, stretch.from, pass.leaves)
}

// Returns the pass that's under way, or else the next.
pub fn pass_at(track: Track, time: Int) -> Pass {
  claim any number: Int { is_pass(track, number, result) }
  claim result.enters < result.stretch.start and result.stretch.end < result.leaves

  // It's the earliest that isn't over.
  claim time <= result.leaves
  claim every number: Int {
    every other: Pass {
      if is_pass(track, number, other) and time <= other.leaves {
        other == result or result.stretch.end < other.stretch.start
      }
    }
  }

  number = track.leg_number_at(time)
  latest = number - number.floor_mod(2)
  pass = pass_on(track, latest)
  if time <= pass.leaves { pass } else { pass_on(track, latest + 2) }
}

fn pass_on(track: Track, number: Int) -> Pass {
  stretch = track.leg(number)
  Pass {
    stretch,
    enters: track.time_at(number - 1, stretch.to) - 1,
    leaves: track.time_at(number + 1, stretch.from),
  }
}

// Hear alone plays from `enters` to `leaves`. That takes in all three crossings of each note inside
// the stretch. No other note is heard, unless it shares the very first or last tick.
pub proof fn a_pass_is_just_its_phrase(
  track: Track,
  number: Int,
  pass: Pass,
  ring: Ring,
  note: Crossing,
) {
  require is_pass(track, number, pass), is_crossing(track, ring, note)

  claim if is_inside(pass.stretch, note) { pass.enters < note.time <= pass.leaves }
  claim if pass.enters + 1 < note.time < pass.leaves {
    pass.stretch.to <= angle_of(note.mark) <= pass.stretch.from
  }

  // On a forward leg, the note and the stretch's two ends are met in order of their angles.
  (leg, angle, stretch) = (note.leg_number, angle_of(note.mark), pass.stretch)
  if note.heading == :forward {
    angles_are_met_in_order(track, leg, min(angle, stretch.to), max(angle, stretch.to))
    angles_are_met_in_order(track, leg, min(angle, stretch.from), max(angle, stretch.from))
  }
}

pub fn Pass.phrase(self, ring: Ring) -> List<Pitch> {
  marks_inside(@stretch).filter_map(mark => ring.pitch_at(mark))
}

// No stretch has room for more than six notes. Each of these sounds quite different backward.
const phrases: List<Text> = ["012357", "976532", "245879", "758431", "536420", "134689"]

// Fills the stretch with a ready-made phrase, and with a different one each time.
pub fn Pass.pin_next_phrase(self, edit ring: Ring) {
  marks = marks_inside(@stretch)
  first_mark = marks.first() else return
  pinned = @phrase(ring).map(pitch => "{pitch}").join("")
  current = phrases.find_where(phrase => phrase.first_bytes(marks.size) == pinned) else -1
  ring.pin_tune(first_mark, phrases[(current + 1) % phrases.size].first_bytes(marks.size))
}
