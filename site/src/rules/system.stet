// A solar system is a few planets, one of which is home.
import json { Json }
import ./orbit { Orbit, Radius, max_radius, min_radius, orbit_through }
import ./track { Track, track_from }

// No two planets have the same hue, so a planet is known by it.
pub table Hue | color: Literal | default_name: Str | default_instrument: Instrument {
  iris        | "#b9a2ff"      | "Iris"            | :music_box
  amber       | "#ffd479"      | "Amber"           | :harp
  tide        | "#6cc4ff"      | "Tide"            | :marimba
  ember       | "#ff8f6b"      | "Ember"           | :bell
  moss        | "#8fe0a8"      | "Moss"            | :bass
  rose        | "#ff9ccf"      | "Rose"            | :flute
}

pub table Instrument | label: Str {
  music_box          | "Music box"
  bell               | "Bell"
  harp               | "Harp"
  flute              | "Flute"
  marimba            | "Marimba"
  bass               | "Bass"
}

pub type Name = Text where 1 <= it.size <= 12

pub data Planet {
  key hue: Hue,
  name: Name,
  orbit: Orbit,
  instrument: Instrument,
  is_muted: Bool = false,
}

pub fn Planet.new(hue: Hue, orbit: Orbit) -> Planet {
  Planet { hue, name: hue.default_name, orbit, instrument: hue.default_instrument }
}

// Neighbors any closer than 15% would so seldom overtake that there'd be little to hear.
fn are_apart(a: Radius, b: Radius) -> Bool { max(a, b) * 100 >= min(a, b) * 115 }

pub type System { planets: Map<Hue, Planet>, pub readonly home_hue: Hue }
  claim @planets.has(@home_hue) and @planets.size >= 2
  claim every hue, planet in @planets { planet.hue == hue }
  // allow(slow-guard): there are only six hues.
  claim every hue, planet in @planets {
    every other_hue, other in @planets {
      hue == other_hue or are_apart(planet.orbit.radius, other.orbit.radius)
    }
  }

pub System is Json

// Returns none unless there are two planets or more, well apart, and home is among them.
pub fn system_of(planets: [Planet], home_hue: Hue) -> System? {
  var placed = Map<Hue, Planet>()
  for planet in planets {
    if not has_room(placed, planet.hue, planet.orbit.radius) { return none }
    placed[planet.hue] = planet
  }

  if not placed.has(home_hue) or placed.size < 2 { return none }
  System { planets: placed, home_hue }
}

fn has_room(planets: Map<Hue, Planet>, hue: Hue, radius: Radius) -> Bool {
  planets.all((other_hue, other) => other_hue == hue or are_apart(radius, other.orbit.radius))
}

pub fn System.planet(self, hue: Hue) -> Planet? { @planets.get(hue) }
pub fn System.home(self) -> Planet { @planet(@home_hue) else panic("home is always a planet") }

// Lists the planets from the Sun outward.
pub fn System.outward(self) -> List<Planet> {
  claim every _, planet in @planets { result.has(planet) }
  claim every planet in result { @planets.get(planet.hue) == planet }
  claim every outer in 0..result.size {
    every inner in 0..outer {
      result[inner].orbit.radius * 115 <= result[outer].orbit.radius * 100
    }
  }

  @planets.values().sorted_by(planet => planet.orbit.radius)
}

pub fn System.unused_hue(self) -> Hue? { Hue.all.first_where(hue => not @planets.has(hue)) }

pub fn System.move_home(edit self, hue: Hue) {
  claim @home_hue == (if @planets.has(hue) { hue } else { old @home_hue })
  claim identical(@planets, old @planets)

  if @planets.has(hue) { @home_hue = hue }
}

// A change to one planet leaves home where it was, and the other planets as they were.
spec fn System.keeps_all_but(self, changed: Hue, before: System) -> Bool {
  @home_hue == before.home_hue and every hue: Hue {
    hue == changed or @planets.get(hue) == before.planets.get(hue)
  }
}

// Adds a planet, or replaces the one of its hue. It does nothing if that would crowd another.
pub fn System.put(edit self, planet: Planet) {
  claim @keeps_all_but(planet.hue, old self)
  claim if has_room(old @planets, planet.hue, planet.orbit.radius) {
    @planets.get(planet.hue) == planet
  } else {
    identical(self, old self)
  }

  if has_room(@planets, planet.hue, planet.orbit.radius) { @planets[planet.hue] = planet }
}

fn System.free_radii(self, hue: Hue) -> List<Radius> {
  var free = List<Radius>()
  for radius in min_radius..=max_radius {
    if has_room(@planets, hue, radius) { free.push(radius) }
  }

  free
}

fn System.free_radius_near(self, hue: Hue, wanted: Int) -> Radius {
  @free_radii(hue).min_by(radius => (radius - wanted).abs())
    else panic("five planets always leave room")
}

// Puts a planet at `longitude` on `day`, and as near to `radius` as its neighbors allow.
pub fn System.place(edit self, hue: Hue, radius: Int, longitude: F64, day: F64) {
  claim @keeps_all_but(hue, old self)

  planet = @planet(hue) else return
  @put(Planet { ..planet, orbit: orbit_through(@free_radius_near(hue, radius), longitude, day) })
}

// Returns the next radius that has room, beyond any neighbors that are in the way.
pub fn System.next_radius(self, planet: Planet, is_outward: Bool) -> Radius? {
  free = @free_radii(planet.hue)
  if is_outward {
    free.first_where(radius => radius > planet.orbit.radius)
  } else {
    free.last_where(radius => radius < planet.orbit.radius)
  }
}

// A new planet starts a little short of an overtaking, so its first reversal isn't long in coming.
pub fn System.add_planet(edit self, day: F64) {
  claim @home_hue == old @home_hue
  claim every known, planet in old @planets { @planets.get(known) == planet }

  hue = @unused_hue() else return
  home = @home().orbit
  radius = @free_radius_near(hue, home.radius * 2)
  lead = if radius > home.radius { 75.0 } else { -75.0 }
  @put(Planet(hue, orbit_through(radius, home.longitude(day) + lead, day)))
}

// Home has to stay, and so does one planet for it to watch.
pub fn System.can_remove(self, hue: Hue) -> Bool { hue != @home_hue and @planets.size > 2 }

pub fn System.remove(edit self, hue: Hue) {
  claim @keeps_all_but(hue, old self)
  claim if hue != @home_hue and old @planets.size > 2 { not @planets.has(hue) }

  if @can_remove(hue) { _ = @planets.swap_remove(hue) }
}

// Every planet but home is a voice in the music.
pub data Voice { planet: Planet, track: Track }

pub fn System.voices(self) -> List<Voice> {
  claim every hue, planet in @planets {
    result.any(voice => voice.planet == planet) == (hue != @home_hue)
  }

  // Each is one of the planets, and follows its own track as home sees it.
  spec home_orbit = @planets[@home_hue].orbit
  claim every voice in result {
    @planets.get(voice.planet.hue) == voice.planet
      and track_from(home_orbit, voice.planet.orbit) == voice.track
      and voice.track.sightline.ends() == (home_orbit, voice.planet.orbit)
  }

  // They go from the Sun outward, so no planet has two voices.
  claim every outer in 0..result.size {
    every inner in 0..outer {
      result[inner].planet.orbit.radius < result[outer].planet.orbit.radius
    }
  }

  home = @home().orbit
  @outward().filter_map(planet => Voice { planet, track: try track_from(home, planet.orbit) })
}
