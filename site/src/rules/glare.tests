import ./crossing { crossings }
import ./orbit { Orbit }
import ./presets { Preset }
import ./ring { Ring }
import ./samples { full_ring }
import ./track { track_from }
import ./units { ticks_per_day }

// This slow model finds the angle from the three sides of the triangle of Sun, home and planet.
pub fn degrees_from_sun(home: Orbit, planet: Orbit, time: Int) -> F64 {
  gap = planet.position(to_days(time)).minus(home.position(to_days(time))).length()
  (near, far) = (home.distance(), planet.distance())
  ((near * near + gap * gap - far * far) / (2.0 * near * gap)).clamp(-1.0, 1.0).acos().to_degrees()
}

test "a note is lost if it's within 15° of the Sun, unless the planet crosses it three times" (
  home: Orbit,
  planet: Orbit,
  day: i16,
) {
  track = track_from(home, planet) else return
  start = Int(day) * 30 * ticks_per_day
  lap = track.leg(2).start - track.leg(0).start
  end = start + min(lap, 600 * ticks_per_day)
  var ring = Ring()
  ring.pin_tune(Int(day), "1.2..3.4".repeat(4))
  around = crossings(track, ring, start - lap, end + lap)
  for note in around.filter(it => start < it.time <= end) {
    degrees = degrees_from_sun(home, planet, note.time)
    is_retraced = around.any(it => it.mark == note.mark and it.heading == :backward)
    expect is_lost_in_glare(track, note) == (degrees < 15.0 and not is_retraced)
      or degrees.is_near(15.0, 0.00001)
  }
}

test "Amber and Moss rest between the notes at the edges of the glare" {
  piece = Preset.nocturne.piece()
  (number, count, last, first) =
    each((0, 15, ("G5", 43.7), ("D4", 104.4)), (3, 6, ("A5", 8.1), ("G4", 87.2)))
  voice = piece.system.voices()[number]
  notes = crossings(voice.track, piece.ring, 0, 150 * ticks_per_day)
  at = notes.find_where(it => is_lost_in_glare(voice.track, it)) else panic("it should rest")
  expect notes.filter(it => is_lost_in_glare(voice.track, it)) == notes[at..at + count]
  edges = [notes[at - 1], notes[at + count]]
  expect edges.map(it => (piece.scale.note_name(it.pitch), to_days(it.time).round_to(1)))
    == [last, first]
  if number == 0 {
    home = piece.system.home().orbit
    expect edges.all(it => degrees_from_sun(home, voice.planet.orbit, it.time).round_to(1) == 15.1)
  }
}

test "at exactly 15° a planet is clear of the glare, on either side of the Sun" {
  // The Sun is at 180°. By the law of sines, this puts the planet that far from it on day 0.
  (side, degrees) = (each(1.0, -1.0), each(14.999999, 15.0, 15.000001))
  parallax = (degrees.to_radians().sin() / 2.0).asin().to_degrees()
  planet = Orbit { radius: 200, phase: 0 }.turned(to_angle(180.0 + side * (degrees + parallax)))
  track = track_from(Orbit { radius: 100, phase: 0 }, planet) else panic("the orbits differ")
  expect is_in_glare(track, 0) == (degrees < 15.0)
}

test "a planet that never leaves the glare plays just its reversals, with every note three times" {
  track = track_from(Orbit { radius: 550, phase: 0 }, Orbit { radius: 30, phase: 0 })
    else panic("the orbits differ")
  notes = crossings(track, full_ring(), 0, 5000 * ticks_per_day)
  kept = notes.filter(it => not is_lost_in_glare(track, it))
  expect notes.all(it => is_in_glare(track, it.time)) and 100 < kept.size < notes.size
  for note in notes.filter(it => notes[0].mark + 3 < it.mark < notes[0].mark + 120) {
    expect kept.count(it => it.mark == note.mark)
      == (if notes.count(it => it.mark == note.mark) == 3 { 3 } else { 0 })
  }
}
