fn planet_at(hue: Hue, radius: Radius) -> Planet { Planet(hue, Orbit { radius, phase: 0 }) }

fn pair() -> System {
  system_of([planet_at(:ember, 200), planet_at(:tide, 100)], :tide) else panic("these are apart")
}

test "a system needs a home, a second planet and room between them" {
  expect system_of([planet_at(:tide, 100)], :tide) is none
  expect system_of([planet_at(:tide, 100), planet_at(:moss, 115)], :rose) is none
  expect system_of([planet_at(:tide, 100), planet_at(:moss, 114)], :tide) is none
  expect system_of([planet_at(:tide, 100), planet_at(:moss, 115)], :tide) is not none
}

test "moving home silences the new one, and gives the old one a voice" {
  var system = pair()
  expect system.voices().map(voice => voice.planet.hue) == [:ember]
  system.move_home(:ember)
  expect system.voices().map(voice => voice.planet.hue) == [:tide]
}

test "a planet stops short of its neighbor's orbit, on the nearer side" {
  (wanted, allowed) = each((105, 115), (95, 86), (300, 300), (0, 30), (9000, 550))
  var system = pair()
  system.place(:ember, wanted, 0.0, 0.0)
  expect system.planet(:ember)?.orbit.radius == allowed
}

test "neither home nor the last voice can be removed" {
  var system = pair()
  system.remove(:ember)
  system.add_planet(0.0)
  system.remove(:tide)
  expect system.outward().map(planet => planet.hue) == [:tide, :iris, :ember]
  system.remove(:ember)
  expect system.outward().map(planet => planet.hue) == [:tide, :iris]
}

test "there's always room for six planets" (radii: [Radius; 6]) {
  var system = pair()
  for i, hue in Hue.all {
    system.add_planet(0.0)
    system.place(hue, radii[i], 0.0, 0.0)
  }

  expect system.voices().size == 5
}
