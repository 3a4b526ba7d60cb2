// A round is what's saved: the passage played once, by every voice that isn't muted.
import ../rules/band { Band }
import ../rules/course { Cue }
import ../rules/passage { Passage }
import ../rules/piece { Piece }
import ../rules/player { Player, Speed }
import ../rules/units { ticks_per_day }

pub type Round {
  pub readonly band: Band,
  pub readonly passage: Passage,
  pub readonly speed: Speed,
  pub readonly cues: List<Cue>,
}
  // It has each of the passage's notes once, in order, and no others.
  claim every cue: Cue {
    @cues.count_of(cue) == Int(is_in_round(@band, @passage, cue))
  }
  claim every i in 1..@cues.size { @cues[i - 1].time <= @cues[i].time }

spec fn is_in_round(band: Band, passage: Passage, cue: Cue) -> Bool {
  band.has_note(cue.voice, cue.crossing)
    and cue.time == cue.crossing.time
    and passage.from * ticks_per_day < cue.time <= passage.to * ticks_per_day
}

pub fn round_of(piece: Piece, speed: Speed) -> Round? {
  claim (result is none) == (piece.passage is none)
  claim if result is some(round) {
    round.passage == piece.passage
      and round.speed == speed
      and round.band.voices == piece.system.voices()
      and round.band.ring == piece.ring
      and round.band.scale == piece.scale
      and round.band.has_glare == piece.has_glare
  }

  passage = try piece.passage
  band = Band(piece)
  var player = Player(passage.start())
  cues = band.next_cues(edit player, passage.start(), passage.end())
  Round { band, passage, speed, cues }
}

// Time zero is From.
pub fn Round.micros_at(self, time: Int) -> Int {
  spec ticks_per_second = @speed.days_per_second * ticks_per_day
  spec exact = (time - @passage.from * ticks_per_day) * 1_000_000
  claim result * ticks_per_second <= exact < (result + 1) * ticks_per_second

  @speed.micros_for(time - @passage.start())
}

pub fn Round.micros(self) -> Int { @micros_at(@passage.end()) }
