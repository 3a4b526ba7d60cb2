// The score is worked out from the same tracks and crossings that the player sounds.
import ./crossing { Crossing, crossings, is_crossing }
import ./ring { Ring, angle_of, slot_angle }
import ./track { Leg, Track }

// These are the marks strictly inside a backward stretch, which are the ones crossed three times.
pub fn marks_inside(stretch: Leg) -> List<Int> {
  claim every mark: Int {
    result.has(mark) == (stretch.to < mark * slot_angle < stretch.from)
  }

  claim every i in 1..result.size { result[i - 1] < result[i] }

  first = stretch.to.floor_div(slot_angle) + 1
  var marks = List<Int>()
  for mark in first..stretch.from.ceil_div(slot_angle) { marks.push(mark) }
  marks
}

pub spec fn is_inside(stretch: Leg, note: Crossing) -> Bool {
  stretch.to < note.mark * slot_angle < stretch.from
}

// A pass is all that a voice plays inside one backward stretch: forward, back and forward again.
pub data Pass { stretch: Leg, notes: List<Crossing> }

// A lane is one voice's line of the score.
pub data Lane { notes: List<Crossing>, passes: List<Pass> }

spec fn Lane.marks(self, stretch: Leg) -> Bool { @passes.any(pass => pass.stretch == stretch) }

pub fn lane_of(track: Track, ring: Ring, from: Int, to: Int) -> Lane {
  // It has each of the voice's notes once, in order.
  claim every note: Crossing {
    result.notes.count_of(note) == Int(is_crossing(track, ring, note) and from < note.time <= to)
  }

  claim every i in 1..result.notes.size { result.notes[i - 1].time <= result.notes[i].time }

  // It marks only real reversals, each once, and joins just the notes that are inside them.
  claim every pass in result.passes {
    track.is_stretch(pass.stretch)
      and pass.notes == result.notes.filter(note => is_inside(pass.stretch, note))
  }

  claim every i in 1..result.passes.size {
    result.passes[i - 1].stretch.end < result.passes[i].stretch.start
  }

  // No reversal is left out if it's in sight, or if one of its notes is.
  claim every stretch: Leg {
    if track.is_stretch(stretch) and from <= stretch.end and stretch.start < to {
      result.marks(stretch)
    }
  }

  claim every note in result.notes {
    every stretch: Leg {
      if track.is_stretch(stretch) and is_inside(stretch, note) { result.marks(stretch) }
    }
  }

  // No backward note is drawn outside a marked stretch, and no forward one inside.
  claim every note in result.notes {
    result.passes.any(pass => pass.stretch.start < note.time <= pass.stretch.end)
      == (note.heading == :backward)
  }

  notes = crossings(track, ring, from, to)

  // A pass reaches into the legs beside its stretch, so that may itself be out of sight.
  earliest = track.leg(track.leg_number_at(from)).start
  latest = track.leg(track.leg_number_at(to)).end + 1
  passes = track.reversals(earliest, latest).map(stretch => Pass {
    stretch,
    notes: notes.filter(note => stretch.to < angle_of(note.mark) < stretch.from),
  })

  Lane { notes, passes }
}

// An outline has just the reversals, and the notes that they retrace. It's far quicker to draw.
pub fn outline_of(track: Track, ring: Ring, from: Int, to: Int) -> Lane {
  claim every stretch: Leg {
    result.marks(stretch)
      == (track.is_stretch(stretch) and from <= stretch.end and stretch.start < to)
  }

  // Each has every note that sounds in it, once.
  claim every pass in result.passes {
    every note: Crossing {
      pass.notes.count_of(note) == Int(
        is_crossing(track, ring, note) and pass.stretch.start < note.time <= pass.stretch.end
      )
    }
  }

  claim result.notes == result.passes.flat_map(pass => pass.notes)

  passes = track.reversals(from, to)
    .map(stretch => Pass { stretch, notes: crossings(track, ring, stretch.start, stretch.end) })

  Lane { notes: passes.flat_map(pass => pass.notes), passes }
}
