// The score is worked out from the same tracks and crossings that the player sounds.
import ./crossing { Crossing, crossings }
import ./ring { Ring, angle_of, slot_angle }
import ./track { Leg, Track }

// These are the marks strictly inside a backward stretch, which are the ones crossed three times.
pub fn marks_inside(stretch: Leg) -> List<Int> {
  claim every mark: Int {
    result.has(mark) == (stretch.to < mark * slot_angle < stretch.from)
  }

  first = stretch.to.floor_div(slot_angle) + 1
  var marks = List<Int>()
  for mark in first..stretch.from.ceil_div(slot_angle) { marks.push(mark) }
  marks
}

// A pass is all that a voice plays inside one backward stretch: forward, back and forward again.
pub data Pass { stretch: Leg, notes: List<Crossing> }

// A lane is one voice's line of the score.
pub data Lane { notes: List<Crossing>, passes: List<Pass> }

pub fn lane_of(track: Track, ring: Ring, from: Int, to: Int) -> Lane {
  notes = crossings(track, ring, from, to)

  // A pass reaches into the legs beside its stretch, so that may itself be out of sight.
  earliest = track.leg(track.leg_number_at(from)).start
  latest = track.leg(track.leg_number_at(to)).end + 1
  passes = track.reversals(earliest, latest).map(stretch => Pass {
    stretch,
    notes: notes.filter(note => stretch.to < angle_of(note.mark) < stretch.from),
  })

  Lane { notes, passes }
}
