// The solar system inside the ring, as it looks with home held still.
import viewport
import ../rules/chart { Chart, point_at, ring_inside, ring_outside }
import ../rules/labels { Label, place_labels }
import ../rules/orbit { Point }
import ../rules/system { Planet, Voice }
import ../state/studio
import ../state/transport
import ./shapes { moved_to, pair }

// A trail is drawn in pieces, each fainter than the one before.
const trail_pieces = 14
const points_per_piece = 12

const glide_ms = 700.0
const center = Point { x: 0.0, y: 0.0 }

// The chart shrinks to fit a phone, whichever way it's held, so its names have to be larger there.
// `is_small` has to match the media query in stars.css, which enlarges the constellations' names.
var is_touch_screen = Window.matches_media("(pointer: coarse)")
live is_small = viewport.width < 600 or (@is_touch_screen and viewport.height < 600)
live font_size = if @is_small { 23.0 } else { 14.0 }

pub view Orrery(chart: Chart) {
  var last_home = studio.home.hue
  var shift = center
  live labels = place_labels(studio.system, chart, transport.day, @font_size)

  // When home moves, the system slides across to put the new one in the center.
  task glide {
    restart on studio.home.hue

    former = studio.system.planet(@last_home) else studio.home
    @last_home = studio.home.hue
    way = center.minus(chart.planet(former.orbit, transport.day))
    @shift = way
    start = await Window.next_frame()
    while @shift != center {
      left = max(1.0 - (await Window.next_frame() - start) / glide_ms, 0.0).powi(3)
      @shift = Point { x: way.x * left, y: way.y * left }
    }
  }

  <g class="beams" class.gliding={@shift != center}>
    for voice in studio.voices key voice.planet.hue {
      <g style.color={voice.planet.hue.color}><Beam voice={voice}/></g>
    }
  </g>
  <g class="system" transform={moved_to(@shift)}>
    <Sun chart={chart}/>
    if not transport.is_hurrying {
      for voice in studio.voices key voice.planet.hue {
        <g style.color={voice.planet.hue.color}><Trail chart={chart} voice={voice}/></g>
      }
    }

    // Home is drawn last, so that its name is over any disc.
    for planet in studio.planets.sorted_by(it => it.hue == studio.home.hue) {
      <World chart={chart} planet={planet} label={@labels.first_where(it => it.hue == planet.hue)}/>
    }
  </g>
}

view Sun(chart: Chart) {
  <radialGradient id="sunlight">
    <stop offset="0" stop-color="#ffe9b0" stop-opacity="0.7"/>
    <stop offset="0.35" stop-color="#ffc46b" stop-opacity="0.18"/>
    <stop offset="1" stop-color="#ffc46b" stop-opacity="0"/>
  </radialGradient>
  <g class="sun" transform={moved_to(chart.sun(transport.day))}>
    for planet in studio.planets {
      <circle class="orbit" r={planet.orbit.distance() * chart.zoom}/>
    }
    <circle r="42" fill="url(#sunlight)"/>
    <circle r="9" fill="#fff3cf"/>
  </g>
}

// The trail covers a little over one lap, so it shows the latest loop. A close neighbor's lap
// winds round the sky several times, so that trail is cut shorter.
view Trail(chart: Chart, voice: Voice) {
  live longer_year = max(chart.home.year(), voice.planet.orbit.year())
  live piece_days = min(voice.track.sightline.days_per_lap(), @longer_year) / 10.0
  live newest = (transport.day / @piece_days).floor().to_int_clamped()

  for piece in @newest - trail_pieces + 1..=@newest {
    from = F64(piece) * @piece_days
    age = (transport.day - from) / (@piece_days * F64(trail_pieces))
    <g opacity={(0.7 * (1.0 - age)).round_to(2)}>
      <TrailPiece
        chart={chart}
        planet={voice.planet}
        from={from}
        to={min(from + @piece_days, transport.day)}
      />
    </g>
  }
}

view TrailPiece(chart: Chart, planet: Planet, from: F64, to: F64) {
  days =
    List.filled_by(points_per_piece + 1, i => from + (to - from) * F64(i) / F64(points_per_piece))

  <polyline
    class="trail"
    points={days.map(day => pair(chart.planet(planet.orbit, day))).join(" ")}
  />
}

// This is the line of sight from home, through the planet, to the stars.
view Beam(voice: Voice) {
  direction = voice.track.sightline.direction(transport.day)
  (near, far) = (point_at(ring_inside, direction), point_at(ring_outside, direction))

  <line class="beam" x2={near.x} y2={near.y}/>
  <line class="needle {voice.planet.hue.name}" x1={near.x} y1={near.y} x2={far.x} y2={far.y}/>
}

view World(chart: Chart, planet: Planet, label: Label?) {
  is_home = planet.hue == studio.home.hue
  at = chart.planet(planet.orbit, transport.day)

  <g class="world {planet.hue.name}" style.color={planet.hue.color} transform={moved_to(at)}>
    <circle class="halo" class.home={is_home} r="13"/>
    <circle r="7" fill="currentColor"/>
    if label is some(name) {
      offset = name.center.minus(at)
      <text x={offset.x.round_to(2)} y={offset.y.round_to(2)} font-size={@font_size}>
        {name.text}
      </text>
    }
  </g>
}
