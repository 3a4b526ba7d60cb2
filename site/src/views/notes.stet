// What's on the ring: the pinned notes, each voice's next backward stretch, the Sun's glare, and
// the ripples.
import ../rules/chart { note_point, ring_inside, ring_outside }
import ../rules/glare { glare_reach }
import ../rules/pass { pass_at }
import ../rules/ring { Note, slot_of }
import ../rules/system { Voice }
import ../rules/units { to_degrees }
import ../state/studio
import ../state/transport
import ./shapes { moved_to, pair, sector }
import ./words { note_label }

pub view Notes() {
  if studio.has_glare { <Glare/> }
  for voice in studio.voices key voice.planet.hue { <Stretch voice={voice}/> }
  for note in studio.ring.notes() {
    at = note_point(note)

    // Neighbors are joined, so that each phrase looks like a constellation.
    if studio.ring.pitch_at(note.slot + 1) is some(pitch) {
      <path
        class="tie"
        d="M{pair(at)} L{pair(note_point(Note { slot: slot_of(note.slot + 1), pitch }))}"
      />
    }
    <circle class="note" data-note={note_label(note, studio.scale)} cx={at.x} cy={at.y} r="4.4">
      <title>{note_label(note, studio.scale)}</title>
    </circle>
  }
  if not transport.is_hurrying { <Ripples/> }
}

// It's drawn about 0°, and turned to face the Sun.
view Glare() {
  reach = to_degrees(glare_reach)
  turn = (-studio.home.orbit.sun_direction(transport.day)).floor_mod(360.0)

  <linearGradient id="glare" x2="0" y2="1">
    <stop offset="0" stop-color="#ffe9b0" stop-opacity="0.08"/>
    <stop offset="0.5" stop-color="#ffe9b0" stop-opacity="0.24"/>
    <stop offset="1" stop-color="#ffe9b0" stop-opacity="0.08"/>
  </linearGradient>
  <path
    class="glare"
    fill="url(#glare)"
    d={sector(ring_inside, ring_outside, -reach, reach)}
    transform="rotate({turn.to_fixed(2)})"
  />
}

// The shading stays until the planet has crossed it for the third time.
view Stretch(voice: Voice) {
  live stretch = pass_at(voice.track, transport.now).stretch
  live is_under_way = @stretch.has_time(transport.now)

  <path
    class="stretch {voice.planet.hue.name}"
    class.under-way={@is_under_way}
    style.color={voice.planet.hue.color}
    d={sector(ring_inside, ring_outside, to_degrees(@stretch.to), to_degrees(@stretch.from))}
  />
}

view Ripples() {
  for note in transport.just_heard key (note.hue, note.time, note.crossing.mark) {
    crossing = note.crossing
    age = F64(transport.music_time - note.time) / F64(transport.memory_time)
    <g
      class="ripple {note.hue.name}"
      style.color={note.hue.color}
      transform={moved_to(note_point(Note { slot: slot_of(crossing.mark), pitch: crossing.pitch }))}
      opacity={1.0 - age}
    >
      <circle r={8.0 + 20.0 * age.sqrt()} fill-opacity="0.2"/>
      <circle r="6"/>
    </g>
  }
}
