// The band is all that decides which notes are heard: the voices, the ring, who is hushed, the
// passage and the glare.
import ./course { Course, Cue, rounds_are_a_passage_apart }
import ./crossing { Crossing, is_crossing }
import ./glare { is_in_glare, is_left_out, is_retraced, just_reversals_are_spared }
import ./passage { Passage }
import ./piece { Piece }
import ./player { Player }
import ./ring { Ring }
import ./scale { Scale }
import ./system { Hue, Planet, Voice }

// `until` is a tick of the music's, so a solo doesn't come round again with the sky.
pub data Solo { voice: Voice, until: Int }

pub data Band {
  voices: List<Voice>,
  ring: Ring,
  scale: Scale,
  solo: Solo?,
  passage: Passage?,
  has_glare: Bool,
}

// The speaker and the saved files both get their band here, so that they agree.
pub fn Band.new(piece: Piece, solo: Solo? = none) -> Band {
  Band {
    voices: piece.system.voices(),
    ring: piece.ring,
    scale: piece.scale,
    solo,
    passage: piece.passage,
    has_glare: piece.has_glare,
  }
}

// A solo lasts for one pass, and is over if its voice is changed in any way.
pub fn Band.soloist_at(self, time: Int) -> Hue? {
  Solo { voice, until } = try @solo
  if time <= until and @voices.has(voice) { voice.planet.hue } else { none }
}

pub fn Band.is_audible(self, planet: Planet, time: Int) -> Bool {
  claim if @solo is some(solo) and time <= solo.until and @voices.has(solo.voice) {
    result == (planet.hue == solo.voice.planet.hue)
  } else {
    result != planet.is_muted
  }

  if @soloist_at(time) is some(hue) { planet.hue == hue } else { not planet.is_muted }
}

fn Band.leaves_out(self, voice: Voice, note: Crossing) -> Bool {
  is_left_out(voice.track, note, @has_glare)
}

// Returns the course for music that goes on from `time`, with the sky at `sky_time`.
pub fn Band.course_from(self, time: Int, sky_time: Int) -> Course {
  claim result.sky_time(time) == sky_time

  // The passage repeats unless the sky is beyond it, or will be by the end of a solo.
  claim result.repeated is none or result.repeated == @passage
  claim if @passage is some(passage) {
    is_solo_beyond = @solo is some(solo)
      and @voices.has(solo.voice)
      and solo.until - time + sky_time > passage.end()
    (result.repeated is none) == (sky_time > passage.end() or is_solo_beyond)
  }

  // A solo is never cut short by a repeat.
  claim every later: Int {
    if later >= time and @soloist_at(later) is not none {
      result.exact_behind_at(later) == time - sky_time
    }
  }

  solo_left = if @solo is some(solo) and @soloist_at(time) is not none {
    solo.until - time
  } else {
    0
  }

  repeats = @passage is some(passage) and sky_time + solo_left <= passage.end()
  Course { behind: time - sky_time, repeated: if repeats { @passage } else { none } }
}

// Says that this is a note on the score of a voice that isn't muted, and that it isn't left out.
pub spec fn Band.has_note(self, voice: Int, crossing: Crossing) -> Bool {
  @voices.get(voice) is some(part)
    and not part.planet.is_muted
    and is_crossing(part.track, @ring, crossing)
    and not @leaves_out(part, crossing)
}

pub spec fn Band.has_cue(self, course: Course, cue: Cue) -> Bool {
  @voices.get(cue.voice) is some(voice)
    and course.meets(voice.track, @ring, cue)
    and @is_audible(voice.planet, cue.time)
    and not @leaves_out(voice, cue.crossing)
}

// Says that these are the band's cues after `from` and up to `to`: each once, and in order of time.
pub spec fn Band.plays(self, course: Course, cues: [Cue], from: Int, to: Int) -> Bool {
  is_complete = every cue: Cue {
    cues.count_of(cue) == Int(@has_cue(course, cue) and from < cue.time <= to)
  }

  is_complete and every i in 1..cues.size { cues[i - 1].time <= cues[i].time }
}

// Advances the player, and merges its voices into the score's order.
pub fn Band.next_cues(self, edit player: Player, heard: Int, until: Int) -> List<Cue> {
  claim @plays(player.course, result, old player.booked, player.booked)
  claim player.booked == max(until, old player.booked)
  claim player.now == min(max(heard, old player.now), old player.booked)
  claim player.course == old player.course

  parts = player.advance(@voices, @ring, heard, until)
  var cues = List<Cue>()
  for voice, part in parts {
    invariant every cue: Cue {
      cues.count_of(cue) == Int(
        @has_cue(player.course, cue)
          and old player.booked < cue.time <= player.booked
          and cue.voice < voice
      )
    }

    cues.append(
      part.filter(
        cue => @is_audible(@voices[voice].planet, cue.time)
          and not @leaves_out(@voices[voice], cue.crossing)
      )
    )
  }

  cues.sorted_by(cue => cue.time)
}

// The switch adds no note and changes none. It leaves out just those in the glare, at their own
// moment of the sky's, and never one of a reversal's.
pub proof fn the_glare_only_leaves_notes_out(band: Band, course: Course, cue: Cue) {
  require 0 <= cue.voice < band.voices.size

  spec track = band.voices[cue.voice].track
  spec without = Band { ..band, has_glare: false }
  spec is_lost = is_in_glare(track, cue.crossing.time) and not is_retraced(track, cue.crossing)
  claim band.has_cue(course, cue)
    == (without.has_cue(course, cue) and not (band.has_glare and is_lost))

  if without.has_cue(course, cue) { just_reversals_are_spared(track, band.ring, cue.crossing) }
}

// Every round has just the passage's notes, each a whole number of rounds after its time on the
// score. Round 0 is the one before the first repeat.
pub proof fn every_round_is_the_passage(
  band: Band,
  course: Course,
  passage: Passage,
  round: Int,
  cue: Cue,
) {
  require course.repeated == passage, round >= 0, band.soloist_at(cue.time) is none

  spec later = course.behind + round * passage.length()
  claim if passage.start() < cue.time - later <= passage.end() {
    band.has_cue(course, cue)
      == (band.has_note(cue.voice, cue.crossing) and cue.crossing.time == cue.time - later)
  }

  rounds_are_a_passage_apart(course, passage, round, cue.time)
}

// Once the sky is in the passage, nothing from outside it is ever heard. Going back adds no note.
pub proof fn nothing_outside_is_heard(band: Band, course: Course, passage: Passage, cue: Cue) {
  require course.repeated == passage, band.has_cue(course, cue)

  claim cue.crossing.time <= passage.end()
  claim cue.crossing.time > passage.start() or cue.crossing.time == cue.time - course.behind
}
