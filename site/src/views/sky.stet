import ../rules/chart { Chart, half_width, is_on_ring, note_nearest, note_point, zoom_to_fit }
import ../rules/orbit { Point }
import ../rules/ring { Note }
import ../state/gestures
import ../state/studio
import ./notes { Notes }
import ./orrery { Orrery }
import ./shapes { moved_to }
import ./stars { Stars }

fn point_of(event: PointerEvent) -> Point {
  units = 2.0 * half_width / event.width
  Point { x: event.x * units - half_width, y: event.y * units - half_width }
}

pub view Sky() {
  var hovered: Note? = none

  fn follow(event: PointerEvent) {
    point = point_of(event)
    @hovered = if is_on_ring(point) { note_nearest(point) } else { none }
    gestures.drag(event.id, point)
  }

  <svg
    id="sky"
    viewBox="{-half_width} {-half_width} {2.0 * half_width} {2.0 * half_width}"
    role="img"
    aria-label="The sky from {studio.home.name}"
    class.on-ring={@hovered is not none}
    on.pointerdown={if event.button == 0 { gestures.press(event.id, point_of(event)) }}
    on.pointermove={follow(event)}
    on.pointerup={gestures.release(event.id)}
    on.pointercancel={gestures.cancel()}
    on.pointerleave={@hovered = none}
  >
    <Stars/>
    <Notes/>
    <Orrery chart={Chart { home: studio.home.orbit, zoom: zoom_to_fit(studio.system) }}/>
    if @hovered is some(note) {
      <g class="cursor" transform={moved_to(note_point(note))}>
        <circle r="8"/>
        <text y="-15">{studio.scale.note_name(note.pitch)}</text>
      </g>
    }
  </svg>
  <p class="muted">
    <span><b>"The ring:"</b>" click or draw to pin notes, and click one to take it off."</span>
  </p>
}
