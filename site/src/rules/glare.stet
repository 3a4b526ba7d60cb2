// A planet is lost in the Sun's glare while home sees the two close together.
import ./crossing { Crossing, is_crossing }
import ./ring { Ring, angle_of }
import ./score { is_inside }
import ./track { Leg, Track }
import ./units { degree, full_turn, to_angle, to_days }

pub const glare_reach = 15 * degree

// The band and the score both ask this, so the notes that are hollow are the ones that are silent.
pub fn is_left_out(track: Track, note: Crossing, has_glare: Bool) -> Bool {
  has_glare and is_lost_in_glare(track, note)
}

// An inner planet turns back in front of the Sun, and a marked reversal has to be heard whole, so
// that's spared.
fn is_lost_in_glare(track: Track, note: Crossing) -> Bool {
  is_in_glare(track, note.time) and not is_part_of_reversal(track, note)
}

pub fn is_in_glare(track: Track, time: Int) -> Bool {
  // It's less than 15° to either side, on whichever trip round the sky.
  spec ahead = to_angle(track.sightline.angle_from_sun(to_days(time)))
  claim result == (((ahead + 180_000_000).floor_mod(360_000_000) - 180_000_000).abs() < 15_000_000)

  angle = to_angle(track.sightline.angle_from_sun(to_days(time))).floor_mod(full_turn)
  min(angle, full_turn - angle) < glare_reach
}

// A forward leg begins in the last stretch's part of the sky, and ends in the next one's.
fn is_part_of_reversal(track: Track, note: Crossing) -> Bool {
  if note.heading == :backward { return true }
  (last, next) = (track.leg(note.leg_number - 1), track.leg(note.leg_number + 1))
  angle_of(note.mark) < last.from or next.to < angle_of(note.mark) < next.from
}

// Says that the note goes backward, or is one of those that are crossed three times.
pub spec fn is_retraced(track: Track, note: Crossing) -> Bool {
  note.heading == :backward
    or any stretch: Leg { track.is_stretch(stretch) and is_inside(stretch, note) }
}

pub proof fn just_reversals_are_spared(track: Track, ring: Ring, note: Crossing) {
  require is_crossing(track, ring, note)

  claim is_lost_in_glare(track, note)
    == (is_in_glare(track, note.time) and not is_retraced(track, note))
}
