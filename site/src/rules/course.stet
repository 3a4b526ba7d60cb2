// The music's time only counts on, while the sky's goes back at each repeat. A course joins the
// two, so that the player and the schedule needn't know of repeats, and no rhythm breaks at one.
import ./crossing { Crossing, crossings, is_crossing }
import ./passage { Passage }
import ./ring { Ring }
import ./track { Track }

// The sky sets out this many ticks `behind` the music, and goes back at each end of `repeated`.
pub data Course { behind: Int = 0, repeated: Passage? = none }

// A cue is a crossing that's to be heard, at a `time` of the music's. `voice` is an index into the
// band's voices.
pub data Cue { voice: Int, time: Int, crossing: Crossing }

fn Course.behind_at(self, time: Int) -> Int {
  passage = @repeated else return @behind
  repeats = max((time - @behind - passage.end()).ceil_div(passage.length()), 0)
  @behind + repeats * passage.length()
}

pub fn Course.sky_time(self, time: Int) -> Int {
  // The playhead is shown where the notes of that moment are.
  claim result == time - @exact_behind_at(time)

  time - @behind_at(time)
}

// Says that the sky is at the cue's crossing when the music is at its time.
pub spec fn Course.meets(self, track: Track, ring: Ring, cue: Cue) -> Bool {
  is_crossing(track, ring, cue.crossing)
    and cue.crossing.time == cue.time - @exact_behind_at(cue.time)
}

// This is `behind_at` in a proof's numbers, which can't overflow.
pub spec fn Course.exact_behind_at(self, time: Int) -> Int {
  passage = @repeated else return @behind
  @behind + max((time - @behind - passage.end()).ceil_div(passage.length()), 0) * passage.length()
}

// In each round, the sky is one more passage behind. Round 0 is all that comes before a repeat.
pub proof fn rounds_are_a_passage_apart(course: Course, passage: Passage, round: Int, time: Int) {
  require course.repeated == passage, round >= 0

  spec behind = course.behind + round * passage.length()
  claim if (round == 0 or passage.start() < time - behind) and time - behind <= passage.end() {
    course.exact_behind_at(time) == behind
  }
}

// Returns one voice's cues that come after `from`, up to and including `to`.
pub fn Course.cues(self, voice: Int, track: Track, ring: Ring, from: Int, to: Int) -> List<Cue> {
  claim every cue: Cue {
    result.count_of(cue)
      == Int(cue.voice == voice and @meets(track, ring, cue) and from < cue.time <= to)
  }

  var cues = List<Cue>(), reached = from
  var span = (0, 0), notes = List<Crossing>()
  while reached < to {
    invariant from <= reached <= max(from, to)
    invariant every cue: Cue {
      cues.count_of(cue)
        == Int(cue.voice == voice and @meets(track, ring, cue) and from < cue.time <= reached)
    }

    invariant every note: Crossing {
      notes.count_of(note) == Int(is_crossing(track, ring, note) and span.0 < note.time <= span.1)
    }

    (stop, behind) = @run_after(reached, to)

    // One step can hold dozens of rounds, whose notes are only worked out once.
    if span != (reached - behind, stop - behind) {
      span = (reached - behind, stop - behind)
      notes = crossings(track, ring, span.0, span.1)
    }

    cues.append(cues_for(voice, notes, behind))
    reached = stop
  }

  cues
}

// Returns how far toward `to` the music gets without a repeat, and how far behind the sky is
// meanwhile.
fn Course.run_after(self, from: Int, to: Int) -> (Int, Int) {
  proved require from < to
  claim from < result.0 <= to
  claim every time: Int {
    if from < time <= result.0 { @exact_behind_at(time) == result.1 }
  }

  behind = @behind_at(from + 1)
  passage = @repeated else return (to, behind)
  (min(passage.end() + behind, to), behind)
}

fn cues_for(voice: Int, notes: [Crossing], behind: Int) -> List<Cue> {
  claim every cue: Cue {
    is_due = cue.voice == voice and cue.time == cue.crossing.time + behind
    result.count_of(cue) == (if is_due { notes.count_of(cue.crossing) } else { 0 })
  }

  var cues = List<Cue>()
  for crossing in notes {
    cues.push(Cue { voice, time: crossing.time + behind, crossing })
  }

  cues
}
