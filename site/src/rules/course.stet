// The music's time only counts on, while the sky's goes back at each repeat. A course joins the
// two, so that the player and the schedule needn't know of repeats, and no rhythm breaks at one.
import ./crossing { Crossing, crossings, is_crossing }
import ./passage { Passage }
import ./ring { Ring }
import ./track { Track }

// The sky sets out this many ticks `behind` the music, and goes back at each end of `repeated`.
pub data Course { behind: Int = 0, repeated: Passage? = none }

// A cue is a crossing that's to be heard, at a `time` of the music's. `voice` is an index into the
// band's voices.
pub data Cue { voice: Int, time: Int, crossing: Crossing }

fn Course.behind_at(self, time: Int) -> Int {
  passage = @repeated else return @behind
  repeats = max((time - @behind - passage.end()).ceil_div(passage.length()), 0)
  @behind + repeats * passage.length()
}

pub fn Course.sky_time(self, time: Int) -> Int { time - @behind_at(time) }

// Says that the sky is at the cue's crossing when the music is at its time.
pub spec fn Course.meets(self, track: Track, ring: Ring, cue: Cue) -> Bool {
  is_crossing(track, ring, cue.crossing)
    and cue.crossing.time == cue.time - @exact_behind_at(cue.time)
}

// This is `behind_at` in a proof's numbers, which can't overflow.
pub spec fn Course.exact_behind_at(self, time: Int) -> Int {
  passage = @repeated else return @behind
  @behind + max((time - @behind - passage.end()).ceil_div(passage.length()), 0) * passage.length()
}

// Returns one voice's cues that come after `from`, up to and including `to`.
pub fn Course.cues(self, voice: Int, track: Track, ring: Ring, from: Int, to: Int) -> List<Cue> {
  claim every cue: Cue {
    result.count_of(cue)
      == Int(cue.voice == voice and @meets(track, ring, cue) and from < cue.time <= to)
  }

  var cues = List<Cue>(), reached = from
  var span = (0, 0), notes = List<Crossing>()
  while reached < to {
    behind = @behind_at(reached + 1)
    stop = if @repeated is some(passage) { min(passage.end() + behind, to) } else { to }

    // One step can hold dozens of rounds, whose notes are only worked out once.
    if span != (reached - behind, stop - behind) {
      span = (reached - behind, stop - behind)
      notes = crossings(track, ring, span.0, span.1)
    }

    cues.append(notes.map(crossing => Cue { voice, time: crossing.time + behind, crossing }))
    reached = stop
  }

  cues
}
