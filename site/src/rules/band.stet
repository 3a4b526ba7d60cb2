// The band is all that decides which notes are heard: the voices, the ring, and who is hushed.
import ./crossing { Crossing, is_crossing }
import ./player { Player }
import ./ring { Ring }
import ./scale { Scale }
import ./system { Hue, Planet, Voice }

pub data Solo { voice: Voice, until: Int }
pub data Band { voices: List<Voice>, ring: Ring, scale: Scale, solo: Solo? = none }

// A solo lasts for one pass, and is over if its voice is changed in any way.
pub fn Band.soloist_at(self, time: Int) -> Hue? {
  Solo { voice, until } = try @solo
  if time <= until and @voices.has(voice) { voice.planet.hue } else { none }
}

pub fn Band.is_audible(self, planet: Planet, time: Int) -> Bool {
  claim if @solo is some(solo) and time <= solo.until and @voices.has(solo.voice) {
    result == (planet.hue == solo.voice.planet.hue)
  } else {
    result != planet.is_muted
  }

  if @soloist_at(time) is some(hue) { planet.hue == hue } else { not planet.is_muted }
}

// A cue is a crossing that's to be heard. `voice` is an index into the band's voices.
pub data Cue { voice: Int, crossing: Crossing }

pub spec fn Band.has_cue(self, cue: Cue) -> Bool {
  @voices.get(cue.voice) is some(voice)
    and is_crossing(voice.track, @ring, cue.crossing)
    and @is_audible(voice.planet, cue.crossing.time)
}

// Says that these are the band's cues after `from` and up to `to`: each once, and in order of time.
pub spec fn Band.plays(self, cues: [Cue], from: Int, to: Int) -> Bool {
  is_complete = every cue: Cue {
    cues.count_of(cue) == Int(@has_cue(cue) and from < cue.crossing.time <= to)
  }

  is_complete and every i in 1..cues.size { cues[i - 1].crossing.time <= cues[i].crossing.time }
}

// Advances the player, and merges its voices into the score's order.
pub fn Band.next_cues(self, edit player: Player, heard: Int, until: Int) -> List<Cue> {
  claim @plays(result, old player.booked, player.booked)
  claim player.booked == max(until, old player.booked)
  claim player.now == min(max(heard, old player.now), old player.booked)

  parts = player.advance(@voices, @ring, heard, until)
  var cues = List<Cue>()
  for voice, part in parts {
    invariant every cue: Cue {
      cues.count_of(cue) == Int(
        @has_cue(cue)
          and old player.booked < cue.crossing.time <= player.booked
          and cue.voice < voice
      )
    }

    cues.append(@audible_cues(voice, part))
  }

  cues.sorted_by(cue => cue.crossing.time)
}

fn Band.audible_cues(self, voice: Int, part: [Crossing]) -> List<Cue> {
  require 0 <= voice < @voices.size
  claim every cue: Cue { result.count_of(cue) == @count_heard(cue, voice, part) }

  var cues = List<Cue>()
  for crossing in part {
    if @is_audible(@voices[voice].planet, crossing.time) { cues.push(Cue { voice, crossing }) }
  }

  cues
}

spec fn Band.count_heard(self, cue: Cue, voice: Int, part: [Crossing]) -> Int {
  planet = @voices.get(voice)?.planet else return 0
  if cue.voice == voice and @is_audible(planet, cue.crossing.time) {
    part.count_of(cue.crossing)
  } else {
    0
  }
}
