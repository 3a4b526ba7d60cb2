// The part of the sky chart that never changes: the ring, its stars and their names.
import random
import ../rules/chart { pitch_distance, point_at, ring_inside, ring_outside }
import ../rules/constellation { Constellation }
import ../rules/orbit { Point }
import ../rules/ring { pitch_count }

data Star { at: Point, brightness: F64 }

const stars = scatter_stars(420)

fn scatter_stars(count: Size) -> List<Star> {
  var chance = random.new(1609)
  List.filled_by(count, _ => Star {
    at: point_at(
      ring_inside + chance.float() * (ring_outside - ring_inside),
      chance.float() * 360.0,
    ),
    brightness: chance.float().powi(3),
  })
}

pub view Stars() {
  <g>
    <circle
      class="band"
      r={(ring_inside + ring_outside) / 2.0}
      stroke-width={ring_outside - ring_inside}
    />
    for pitch in 0..pitch_count {
      <circle class="stave" class.keynote={pitch % 5 == 0} r={pitch_distance(pitch)}/>
    }
    <circle class="rim" r={ring_inside}/>
    <circle class="rim" r={ring_outside}/>
    for i, star in stars key i {
      <circle
        class="star"
        cx={star.at.x}
        cy={star.at.y}
        r={0.5 + star.brightness * 0.8}
        opacity={0.3 + star.brightness * 0.4}
      />
    }
    for constellation in Constellation.all { <Sign constellation={constellation}/> }
  </g>
}

view Sign(constellation: Constellation) {
  (from, to) = (F64(constellation.from), F64(constellation.to()))
  middle = (from + to) / 2.0

  // The names in the lower half are turned over, so that none is upside down.
  (side, turn) = if middle < 180.0 { (-1.0, 90.0 - middle) } else { (1.0, 270.0 - middle) }

  <line class="border" x1={ring_inside} x2={ring_outside + 8.0} transform="rotate({-from})"/>
  <text class.tight={to - from < 20.0} y={side * (ring_outside + 12.0)} transform="rotate({turn})">
    {constellation.title}
  </text>
}
