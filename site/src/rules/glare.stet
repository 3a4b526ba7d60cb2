// A planet is lost in the Sun's glare while home sees the two close together.
import ./crossing { Crossing }
import ./ring { angle_of }
import ./track { Track }
import ./units { degree, full_turn, to_angle, to_days }

pub const glare_reach = 15 * degree

// Says whether the glare, while it's switched on, leaves this note out. An inner planet turns back
// in front of the Sun, and a marked reversal has to be heard whole, so that's spared.
pub fn is_lost_in_glare(track: Track, note: Crossing) -> Bool {
  is_in_glare(track, note.time) and not is_part_of_reversal(track, note)
}

fn is_in_glare(track: Track, time: Int) -> Bool {
  angle = to_angle(track.sightline.angle_from_sun(to_days(time))).floor_mod(full_turn)
  min(angle, full_turn - angle) < glare_reach
}

// A forward leg begins in the last stretch's part of the sky, and ends in the next one's.
fn is_part_of_reversal(track: Track, note: Crossing) -> Bool {
  if note.heading == :backward { return true }
  (last, next) = (track.leg(note.leg_number - 1), track.leg(note.leg_number + 1))
  angle_of(note.mark) < last.from or next.to < angle_of(note.mark) < next.from
}
