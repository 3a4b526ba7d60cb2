// These are ready-made pieces to start from.
import ./orbit { Orbit, Radius, orbit_through }
import ./piece { Piece }
import ./ring { Ring }
import ./scale { Scale }
import ./system { Hue, Planet, system_of }

pub table Preset | title: Str    | blurb: Str                                     | scale: Scale {
  nocturne       | "Nocturne"    | "Four voices take turns to hesitate"           | :dusk
  duet           | "One loop"    | "One planet and one phrase, heard three times" | :dawn
  almanac        | "Our own sky" | "Mercury to Jupiter, from 1 January 2027"      | :frost
  clockwork      | "Clockwork"   | "Quick inner worlds, seen from the edge"       | :aurora
  blank          | "Empty sky"   | "Two planets, and no notes yet"                | :dusk
}

pub fn Preset.piece(self) -> Piece {
  var ring = Ring()
  ring.pin_tune(0, @tune())
  system = system_of(@planets(), :tide) else panic("a preset's planets are well apart")
  Piece { system, ring, scale: @scale }
}

fn Preset.planets(self) -> List<Planet> {
  match self {
    :nocturne => [
      at(:amber, 55, 64.0), at(:tide, 100, 350.0), at(:ember, 160, 40.5), at(:iris, 195, 118.0),
      at(:moss, 230, 200.0),
    ]
    :duet | :blank => [at(:tide, 100, 0.0), at(:ember, 152, 42.0)]
    // These are the planets' mean distances, and their mean longitudes on that date.
    :almanac => [
      Planet { ..at(:iris, 39, 288.9), name: "Mercury" },
      Planet { ..at(:amber, 72, 141.4), name: "Venus" },
      Planet { ..at(:tide, 100, 100.1), name: "Earth" },
      Planet { ..at(:ember, 152, 123.2), name: "Mars" },
      Planet { ..at(:moss, 520, 133.8), name: "Jupiter" },
    ]
    :clockwork => [
      at(:iris, 32, 0.0), at(:amber, 43, 260.0), at(:rose, 56, 330.0), at(:ember, 72, 250.0),
      at(:moss, 92, 20.0), at(:tide, 150, 75.0),
    ]
  }
}

fn at(hue: Hue, radius: Radius, longitude: F64) -> Planet {
  Planet(hue, orbit_through(radius, longitude, 0.0))
}

// Each string of thirty slots is a quarter of the ring.
fn Preset.tune(self) -> Text {
  match self {
    :nocturne => "5.43.2..0235...7653.4..20...35"
      + "679...8.75.6..5342...0.1.23578"
      + "...9.87.5..6753...2.34.5..7864"
      + "...3.20.1..2453...5.67.8..976."
    :duet => ".".repeat(28) + "01235"
    :almanac => "0.23.5..6532...3.57.8..7653..."
      + "2.10..3.5.76532.0..1235...8.76"
      + ".5..3567...9875.3..2.35.6..532"
      + "0...1.23.5..8765...3.21.0..23."
    :clockwork => "0257.1368.2479.9752.8631.7420.".repeat(4)
    :blank => ""
  }
}
