// This finds room on the chart for the planets' names.
import ./chart { Chart, point_at }
import ./orbit { Point }
import ./system { Hue, Planet, System }

// A label's box is large enough for its text in any usual font.
pub data Label { hue: Hue, text: Text, center: Point, width: F64, height: F64 }

fn Label.is_clear_of(self, other: Label) -> Bool {
  (@center.x - other.center.x).abs() >= (@width + other.width) / 2.0
    or (@center.y - other.center.y).abs() >= (@height + other.height) / 2.0
}

// This takes in a planet's halo, and the line round home's.
const disc_width = 28.0

fn Label.is_clear_of_disc(self, at: Point) -> Bool {
  (@center.x - at.x).abs() >= (@width + disc_width) / 2.0
    or (@center.y - at.y).abs() >= (@height + disc_width) / 2.0
}

// A name goes on the side away from the Sun, where there's most room, or else this far round.
const turns = [0.0, 90.0, -90.0]

// Home's name is placed first, and then the rest from the edge inward. One that has no room is left
// out.
pub fn place_labels(system: System, chart: Chart, day: F64, font_size: F64) -> List<Label> {
  claim result.size >= 1 and result[0].hue == system.home_hue
  claim every later in 0..result.size {
    every earlier in 0..later { result[later].is_clear_of(result[earlier]) }
  }

  // Every name but home's is clear of every planet, even its own.
  claim every label in result[1..] {
    every planet in system.outward() { label.is_clear_of_disc(chart.planet(planet.orbit, day)) }
  }

  discs = system.outward().map(planet => chart.planet(planet.orbit, day))
  var placed: List<Label> = [label_beside(system.home(), true, chart, day, font_size, 0.0)]
  for planet in reverse system.outward() {
    invariant every label in placed[1..] { discs.all(at => label.is_clear_of_disc(at)) }

    if planet.hue == system.home_hue { continue }
    choices = turns.map(turn => label_beside(planet, false, chart, day, font_size, turn))
    free = choices.first_where(choice => {
      placed.all(other => choice.is_clear_of(other))
        and discs.all(at => choice.is_clear_of_disc(at))
    }) else continue

    placed.push(free)
  }

  placed
}

fn label_beside(
  planet: Planet,
  is_home: Bool,
  chart: Chart,
  day: F64,
  em: F64,
  turn: F64,
) -> Label {
  text = if is_home { "{planet.name} · home" } else { planet.name }
  at = chart.planet(planet.orbit, day)
  (width, height) = (em * F64(text.bytes.sum(widest)) / 100.0, em * 1.35)

  // It goes just far enough that way to clear its own disc, either beside it or over or under it.
  way = point_at(1.0, planet.orbit.longitude(day) + turn)
  reach = 0.5 + min((width + disc_width) / way.x.abs(), (height + disc_width) / way.y.abs()) / 2.0
  center = Point { x: at.x + way.x * reach, y: at.y + way.y * reach }
  Label { hue: planet.hue, text, center, width, height }
}

// This is the most that a byte of text adds to its width, in hundredths of an em.
table widest(byte: u8) -> Int {
  ' ' or 'I' or 'f' or 'i' or 'j' or 'l' or 'r' or 't' => 42
  'M' or 'W' or 'm' or 'w' or '@' or '%' => 105
  'a'..='z' or 128..=255                 => 65
  else                                   => 85
}
