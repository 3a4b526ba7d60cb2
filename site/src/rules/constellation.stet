// These are the constellations that the planets pass through. They differ a lot in width.
import ./ring { Slot, angle_of, slot_count }
import ./units { degree, full_turn }

// Each begins at `from` degrees, and runs up to the next. Pisces begins at 352°, which is -8.
pub table Constellation | title: Str    | from: Int {
  pisces                | "Pisces"      | -8
  aries                 | "Aries"       | 29
  taurus                | "Taurus"      | 53
  gemini                | "Gemini"      | 90
  cancer                | "Cancer"      | 118
  leo                   | "Leo"         | 138
  virgo                 | "Virgo"       | 174
  libra                 | "Libra"       | 218
  scorpius              | "Scorpius"    | 241
  ophiuchus             | "Ophiuchus"   | 248
  sagittarius           | "Sagittarius" | 266
  capricornus           | "Capricornus" | 300
  aquarius              | "Aquarius"    | 328
}

pub fn Constellation.to(self) -> Int {
  Constellation.all.get(Int(self) + 1)?.from else (Constellation.pisces.from + 360)
}

// This is how far an angle is past the beginning, on any trip round the sky.
fn Constellation.way_to(self, angle: Int) -> Int { (angle - @from * degree).floor_mod(full_turn) }

fn Constellation.has(self, angle: Int) -> Bool { @way_to(angle) < (@to() - @from) * degree }

claim every angle in 0..full_turn { Constellation.all.any(it => it.has(angle)) }

pub fn constellation_at(angle: Int) -> Constellation {
  // A direction is in exactly one.
  claim every other: Constellation { other.has(angle) == (other == result) }

  Constellation.all.first_where(it => it.has(angle)) else panic("they cover the whole ring")
}

pub fn Constellation.slots(self) -> List<Slot> {
  // A slot is listed under the constellation that its direction is named for, and no other.
  claim every slot: Slot {
    result.has(slot) == (constellation_at(angle_of(slot)) == self)
  }

  var slots = List<Slot>()
  for slot in 0..slot_count {
    invariant every other: Slot {
      slots.has(other) == (other < slot and constellation_at(angle_of(other)) == self)
    }

    if constellation_at(angle_of(slot)) == self { slots.push(slot) }
  }

  slots.sorted_by(slot => @way_to(angle_of(slot)))
}
