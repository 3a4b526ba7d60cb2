import ../rules/chart { half_width, is_on_ring, note_nearest, note_point }
import ../rules/orbit { Point }
import ../state/gestures
import ../state/studio
import ./notes { Notes }
import ./orrery { Orrery }
import ./shapes { moved_to }
import ./stars { Stars }

fn point_of(event: PointerEvent) -> Point {
  units = 2.0 * half_width / event.width
  Point { x: event.x * units - half_width, y: event.y * units - half_width }
}

pub view Sky() {
  var pointer: Point? = none
  live is_over_something =
    @pointer is some(point) and (is_on_ring(point) or gestures.planet_at(point) is not none)

  fn follow(event: PointerEvent) {
    @pointer = point_of(event)
    gestures.drag(event.id, point_of(event))
  }

  <svg
    id="sky"
    viewBox="{-half_width} {-half_width} {2.0 * half_width} {2.0 * half_width}"
    role="img"
    aria-label="The sky from {studio.home.name}"
    class.pointing={@is_over_something}
    on.pointerdown={if event.button == 0 { gestures.press(event.id, point_of(event), event.touch) }}
    on.pointermove={follow(event)}
    on.pointerup={gestures.release(event.id)}
    on.pointercancel={gestures.lose(event.id)}
    on.pointerleave={@pointer = none}
  >
    <Stars/>
    <Notes/>
    <Orrery chart={gestures.chart}/>
    if @pointer is some(point) and is_on_ring(point) {
      note = gestures.note_at(point) else note_nearest(point)
      <g class="cursor" transform={moved_to(note_point(note))}>
        <circle r="8"/>
        <text y="-15">{studio.scale.note_name(note.pitch)}</text>
      </g>
    }
  </svg>
  <p class="muted">
    <span><b>"The ring:"</b>" click or draw to pin notes, and click one to take it off."</span>
    <span>
      <b>"The planets:"</b>" drag one to a new orbit, or click it to live there."
    </span>
  </p>
}
