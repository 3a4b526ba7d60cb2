// The score is worked out from the same tracks and crossings that the player sounds.
import ./crossing { Crossing, crossings, is_crossing }
import ./ring { Ring, angle_of, slot_angle }
import ./track { Leg, Track }

// These are the marks strictly inside a backward stretch, which are the ones crossed three times.
pub fn marks_inside(stretch: Leg) -> List<Int> {
  claim every mark: Int {
    result.has(mark) == (stretch.to < mark * slot_angle < stretch.from)
  }

  claim every i in 1..result.size { result[i - 1] < result[i] }

  first = stretch.to.floor_div(slot_angle) + 1
  var marks = List<Int>()
  for mark in first..stretch.from.ceil_div(slot_angle) { marks.push(mark) }
  marks
}

pub spec fn is_inside(stretch: Leg, note: Crossing) -> Bool {
  stretch.to < note.mark * slot_angle < stretch.from
}

// A marking shows one backward stretch, and joins notes of its pass.
pub data Marking { stretch: Leg, notes: List<Crossing> }

// A lane is one voice's line of the score.
pub data Lane { notes: List<Crossing>, markings: List<Marking> }

spec fn Lane.marks(self, stretch: Leg) -> Bool { @markings.any(it => it.stretch == stretch) }

pub fn lane_of(track: Track, ring: Ring, from: Int, to: Int) -> Lane {
  // It has each of the voice's notes once, in order.
  claim every note: Crossing {
    result.notes.count_of(note) == Int(is_crossing(track, ring, note) and from < note.time <= to)
  }

  claim every i in 1..result.notes.size { result.notes[i - 1].time <= result.notes[i].time }

  // It marks only real stretches, each once, and joins just the notes that are inside them.
  claim every marking in result.markings {
    track.is_stretch(marking.stretch)
      and marking.notes == result.notes.filter(note => is_inside(marking.stretch, note))
  }

  claim every i in 1..result.markings.size {
    result.markings[i - 1].stretch.end < result.markings[i].stretch.start
  }

  // No stretch is left out if it's in sight, or if one of its notes is.
  claim every stretch: Leg {
    if track.is_stretch(stretch) and from <= stretch.end and stretch.start < to {
      result.marks(stretch)
    }
  }

  claim every note in result.notes {
    every stretch: Leg {
      if track.is_stretch(stretch) and is_inside(stretch, note) { result.marks(stretch) }
    }
  }

  // No backward note is drawn outside a marked stretch, and no forward one inside.
  claim every note in result.notes {
    result.markings.any(marking => marking.stretch.start < note.time <= marking.stretch.end)
      == (note.heading == :backward)
  }

  notes = crossings(track, ring, from, to)

  // A pass reaches into the legs beside its stretch, so that may itself be out of sight.
  earliest = track.leg(track.leg_number_at(from)).start
  latest = track.leg(track.leg_number_at(to)).end + 1
  markings = track.stretches(earliest, latest).map(stretch => Marking {
    stretch,
    notes: notes.filter(note => stretch.to < angle_of(note.mark) < stretch.from),
  })

  Lane { notes, markings }
}

// An outline has just the stretches, and the notes that they retrace. It's far quicker to draw.
pub fn outline_of(track: Track, ring: Ring, from: Int, to: Int) -> Lane {
  claim every stretch: Leg {
    result.marks(stretch)
      == (track.is_stretch(stretch) and from <= stretch.end and stretch.start < to)
  }

  // Each has every note that sounds in it, once.
  claim every marking in result.markings {
    every note: Crossing {
      marking.notes.count_of(note) == Int(
        is_crossing(track, ring, note) and marking.stretch.start < note.time <= marking.stretch.end
      )
    }
  }

  claim result.notes == result.markings.flat_map(marking => marking.notes)

  markings = track.stretches(from, to)
    .map(stretch => Marking { stretch, notes: crossings(track, ring, stretch.start, stretch.end) })

  Lane { notes: markings.flat_map(marking => marking.notes), markings }
}
