// These are the full rings and crowded skies that several files' tests use.
import ./orbit { Orbit, Radius }
import ./piece { Piece }
import ./ring { Ring, slot_count }
import ./system { Hue, Planet, system_of }

// The tune goes round until every slot has a note, so its length has to divide their number.
pub fn full_ring(tune: Str = "0123456789") -> Ring {
  var ring = Ring()
  ring.pin_tune(0, tune.repeat(slot_count / tune.size))
  ring
}

// No planets cross more slots in a day than these do.
pub const busiest_radii: List<Radius> = [30, 35, 41, 48, 56, 65]

// The first planet is home. They all start in line, to within a few millionths of a degree.
pub fn full_sky(radii: [Radius], tune: Str) -> Piece {
  planets =
    List.filled_by(radii.size, i => Planet(Hue.all[i], Orbit { radius: radii[i], phase: i }))
  system = system_of(planets, Hue.all[0]) else panic("they're well apart")
  Piece { system, ring: full_ring(tune: tune), scale: :dusk }
}
