// What's heard is what the score shows as the playhead passes it, also straight after a change.
import json
import random
import test_tabs { BrowserTab, css, open_tab }
import ../rules/chart { point_at }
import ../rules/crossing { Crossing, crossings }
import ../rules/glare { degrees_from_sun }
import ../rules/piece { Piece }
import ../rules/presets { Preset }
import ../rules/scale { Scale }
import ../rules/system { Hue, Instrument, Planet, Voice }
import ../rules/track { Heading }
import ../rules/units { to_days }
import ../sound/speaker { Speaker, Tone }
import ./helpers { choose, ember_pass, place_of, saved_piece, sky }
import ./opening { link_to, open_as_own }
import ./playback { listen, open_playing, play, start_delay, time_of }
import ./recorder { Recorder, day_shown, tune }

with test_tabs, Speaker = Recorder { began: Clock.monotonic() }

test "the reversal that's marked after home moves is heard, and the old one isn't" {
  set_time_limit(2m)
  tab = open_tab("/")
  tab.set_frame_rate(4)
  play(tab, "32×")
  listen(start_delay + time_of(each(30, 42, 51, 55), "32×"))
  tab.click("Listen from Ember")
  listen(500ms)
  expect tune(:tide)[..4] == [-523, -698, 698, 523]
  expect tune(:ember).all(hertz => hertz > 0)
}

test "a mute is heard before the next backward note, and so is its end" {
  set_time_limit(2m)
  was_muted = each(false, true)
  tab = open_tab("/")
  tab.click("Planets")
  if was_muted { tab.click("Mute Ember") }
  tab.set_frame_rate(4)
  play(tab, "8×")
  listen(start_delay + time_of(each(65, 68), "8×"))
  tab.click("Mute Ember")
  listen(800ms)
  expect tune(:ember) == (if was_muted { ember_pass[5..10] } else { ember_pass[..5] })
}

test "Pause stops the sky short of a reversal, which is then heard whole" {
  set_time_limit(2m)
  tab = open_tab("/")
  tab.set_frame_rate(4)
  play(tab, "32×")
  listen(start_delay + time_of(40, "32×"))
  tab.click("Pause")
  listen(1s)
  expect day_shown(tab) < 80 and tune(:ember) == ember_pass[..5]
  tab.click("Play")
  listen(500ms)
  expect tune(:ember)[..15] == ember_pass
}

test "a long stroke neither loses nor doubles the notes that it leaves alone" {
  set_time_limit(15m)
  tab = open_tab("/")
  tab.set_frame_rate(4)
  play(tab, "8×")
  listen(start_delay)
  tab.point_at(sky(), 160.0, 277.0)
  tab.pointer_down()
  for move in 0..42 {
    to = point_at(301.5 + 9.5 * F64(move % 7), 302.0 + 9.0 * F64(move % 4))
    tab.point_at(sky(), to.x, to.y)
    listen(50ms)
  }

  tab.pointer_up()
  tab.click("Pause")
  listen(100ms)
  expect day_shown(tab) >= 196 and tune(:ember)[..15] == ember_pass
}

// The score slides 1.3 pixels a day past a playhead at 150, and starts afresh every hundred days.
fn playhead(tab: BrowserTab) -> Int {
  tick = tab.attribute(css(".ruler g"), "data-tick")?.to_int() else panic("there's no playhead")
  expect place_of(tab, ".ruler g").0.is_near(150.0 - to_days(tick).floor_mod(100.0) * 1.3, 0.01)
  tick
}

type Heard = (Hue, Instrument, F64, Heading)

fn heard_as(tone: Tone) -> Heard {
  (tone.hue, tone.sound.instrument, tone.hertz, tone.sound.heading)
}

// The glare spares a note that the planet ever crosses backward.
fn is_resting(piece: Piece, voice: Voice, note: Crossing) -> Bool {
  home = piece.system.home().orbit
  if not piece.has_glare or degrees_from_sun(home, voice.planet.orbit, note.time) >= 15.0 {
    return false
  }

  (from, to) = (voice.track.leg(note.leg_number - 1), voice.track.leg(note.leg_number + 1))
  around = crossings(voice.track, piece.ring, from.start, to.end)
  not around.any(it => it.mark == note.mark and it.heading == :backward)
}

// Lists the notes that a piece's unmuted planets sound between two ticks, in order.
fn written(piece: Piece, from: Int, to: Int) -> List<Heard> {
  var notes = List<(Int, Heard)>()
  for voice in piece.system.voices() {
    planet = voice.planet
    if planet.is_muted { continue }
    for note in crossings(voice.track, piece.ring, from, to) {
      if is_resting(piece, voice, note) { continue }
      hertz = piece.scale.hertz(note.pitch)
      notes.push((note.time, (planet.hue, planet.instrument, hertz, note.heading)))
    }
  }

  notes.sorted_by(note => note.0).map(note => note.1)
}

type Change = home | orbit | phrase | scale | mute | glare | undo | other_tab | speed | pause

fn make(tab: BrowserTab, change: Change, edit chance: random.Rng) {
  voices = saved_piece(tab).system.voices()
  name = voices[chance.below(voices.size)].planet.name
  match change {
    :home => tab.click("Listen from {name}")
    :orbit => {
      tab.click("Planets")
      tab.press_in("Orbit of {name}", "shift+right")
    }
    :phrase => {
      tab.click("Coming reversals")
      tab.click("New phrase for {name}")
    }
    :scale => {
      tab.click("Notes")
      tab.type("Scale", Scale.all.filter(it => it != saved_piece(tab).scale)[0].label)
    }
    :mute => {
      tab.click("Planets")
      tab.click("Mute {name}")
    }
    :glare => {
      tab.click("Planets")
      tab.click("Sun's glare")
    }
    :undo => tab.press("ctrl+z")
    :other_tab => {
      var piece = saved_piece(tab)
      piece.ring.pin_tune(chance.below(120), "8642".repeat(10))
      tab.store(:local, "piece", json.encode(piece))
    }
    :speed => tab.click(["2×", "8×", "32×"][chance.below(3)])
    :pause => tab.click(css("button.play"))
  }
}

test "through any changes, just the notes that the playhead passes are heard, and promptly" {
  set_time_limit(5m)
  var chance = random.new(each(0..6))
  tab = open_as_own(Preset.clockwork.piece())
  tab.set_frame_rate(4)
  play(tab, each("8×", "32×"))
  listen(start_delay)

  // Each note is due by 0.05 seconds after the change that ends its stretch of the score.
  var due = List<(Heard, Duration)>(), from = 0
  for turn in 0..=10 {
    listen(1ms * [0, 5, 30, 120][chance.below(4)])
    (before, moment) = (saved_piece(tab), Speaker.now())
    if turn < 10 {
      make(tab, Change.all[chance.below(Change.all.size)], edit chance)
    } else if tab.is_visible("Pause") {
      tab.click("Pause")
    }

    to = playhead(tab)
    for note in written(before, from, to) { due.push((note, moment + 50ms)) }
    from = to
  }

  listen(3s)
  expect Speaker.sounded.map(it => heard_as(it.tone)) == due.map(it => it.0)
  for i, note in Speaker.sounded { expect note.start <= due[i].1 }
}

test "within 0.05 seconds of any jump, all that's heard is the score from where it landed" {
  set_time_limit(3m)
  tab = open_playing(each("8×", "32×"), preset: :clockwork)
  listen(300ms)
  moment = Speaker.now()
  var piece = Preset.clockwork.piece()
  match each(0..5) {
    0 => tab.click("Back to the start")
    1 => tab.press("j")
    2 => {
      piece = Preset.almanac.piece()
      choose(tab, "Our own sky")
    }
    3 => {
      piece = Preset.nocturne.piece()
      tab.visit(link_to(piece))
    }
    else => {
      tab.click("Hear Moss alone")
      for planet in piece.system.outward() {
        piece.system.put(Planet { ..planet, is_muted: planet.hue != :moss })
      }
    }
  }

  from = playhead(tab)
  listen(200ms)
  tab.click("Pause")
  listen(3s)
  landed = written(piece, from, playhead(tab))
  first = Speaker.sounded.size - landed.size
  expect landed.size >= 3 and Speaker.sounded[first..].map(it => heard_as(it.tone)) == landed
  expect Speaker.sounded[..first].all(it => it.start <= moment + 50ms)
}
