// The scrolling score has a lane for each voice, with time running from left to right.
import ../rules/crossing { Crossing }
import ../rules/glare { is_left_out }
import ../rules/orbit { Point }
import ../rules/passage { Passage }
import ../rules/score { Marking, lane_of, outline_of }
import ../rules/system { Voice }
import ../rules/units { ticks_per_day, to_days, to_ticks }
import ../state/studio
import ../state/transport
import ./shapes { moved_to, pair }
import ./words { countdown, day_number, days_of, days_of_passage }

// These are in pixels. A narrow window shows less of the width, at the same size.
const width = 1100.0
const lane_height = 72.0
const playhead = 150.0
const pixels_per_day = 1.3

// The notes are laid out afresh every hundred days, and in between they only slide along.
const page_time = 100 * ticks_per_day
const pages_behind = 2
const pages_ahead = 9

const mouse_slack = 3.0
const finger_slack = 10.0

data Grip { pointer: Int, at: Point, time: Int, was_playing: Bool, is_dragged: Bool = false }

// A wobble isn't a drag, and nor is a finger that's scrolling the page.
fn is_drag_from(start: Point, event: PointerEvent) -> Bool {
  (across, down) = ((event.x - start.x).abs(), (event.y - start.y).abs())
  across > (if event.touch { max(finger_slack, down) } else { mouse_slack })
}

// The pages are counted from the passage's start, so a short one isn't laid out in every round.
live page_start = transport.now - (transport.now - studio.piece.start()).floor_mod(page_time)
live first_time = @page_start - pages_behind * page_time
live last_time = @page_start + pages_ahead * page_time
live slide = moved_to(Point { x: playhead - x_of(transport.now), y: 0.0 })

fn x_of(time: Int) -> F64 { to_days(time - @page_start) * pixels_per_day }

fn point_of(note: Crossing) -> Point {
  Point { x: x_of(note.time), y: lane_height - 8.0 - 5.0 * F64(note.pitch) }
}

pub view Score() {
  var grip: Grip? = none

  // The score keeps the day that was grabbed under the pointer.
  fn drag(event: PointerEvent) {
    held = @grip else return
    if held.pointer != event.id or not (held.is_dragged or is_drag_from(held.at, event)) { return }
    @grip = Grip { ..held, is_dragged: true }
    transport.seek(held.time + to_ticks((held.at.x - event.x) / pixels_per_day))
  }

  fn grab(event: PointerEvent) {
    if event.button != 0 or @grip is not none { return }
    was_playing = transport.is_playing
    transport.pause()
    at = Point { x: event.x, y: event.y }
    @grip = Grip { pointer: event.id, at, time: transport.now, was_playing }
  }

  fn let_go(event: PointerEvent) {
    if @grip?.pointer != event.id { return }
    if @grip.take() is some(held) and held.was_playing { transport.play() }
  }

  <section aria-label="Score">
    <div
      class="lanes"
      on.pointerdown={grab(event)}
      on.pointermove={drag(event)}
      on.pointerup={let_go(event)}
      on.pointercancel={let_go(event)}
    >
      <Ruler/>
      for voice in studio.voices key voice.planet.hue { <VoiceLane voice={voice}/> }
      if studio.passage is some(passage) { <PassageMarks passage={passage}/> }
      <div class="past" style.width="{playhead}px"></div>
    </div>
    <p class="legend muted">
      <span>"● forward"</span>
      <span>"◀ backward"</span>
      if studio.has_glare { <span>"○ left out in the Sun's glare"</span> }
      <span>"Joined notes sound three times."</span>
      <span>"Drag, or press J or L, to travel in time."</span>
    </p>
  </section>
}

view Ruler() {
  <svg class="ruler" viewBox="0 0 {width} 22" width={width} height="22" aria-hidden="true">
    <g transform={@slide} data-tick={transport.now}>
      for page in 0..pages_behind + pages_ahead {
        time = (@first_time.ceil_div(page_time) + page) * page_time
        <path d="M{x_of(time)},8 v14"/>
        <text x={x_of(time) + 5.0} y="16">"day {day_number(time)}"</text>
      }
    </g>
  </svg>
}

view PassageMarks(passage: Passage) {
  (first, last) = (x_of(@first_time), x_of(@last_time))
  (from, to) = (x_of(passage.start()).clamp(first, last), x_of(passage.end()).clamp(first, last))

  <svg class="passage" role="img" aria-label="The passage is {days_of_passage(passage)}">
    <g transform={@slide}>
      <rect class="before" x={first} width={from - first} height="100%"/>
      <rect class="beyond" x={to} width={last - to} height="100%"/>
      <line class="from" x1={from} x2={from} y2="100%"/>
      <line class="to" x1={to} x2={to} y2="100%"/>
      <path d="M{from},0 h7 l-7,8Z M{to},0 h-7 l7,8Z"/>
    </g>
  </svg>
}

view VoiceLane(voice: Voice) {
  live lane = if transport.is_hurrying {
    outline_of(voice.track, studio.ring, @first_time, @last_time)
  } else {
    lane_of(voice.track, studio.ring, @first_time, @last_time)
  }

  live next = voice.track.next_stretch(transport.now)

  planet = voice.planet

  <div
    class="lane {planet.hue.name}"
    class.silent={not transport.is_audible(planet)}
    style.color={planet.hue.color}
  >
    <div class="label">
      <strong>{planet.name}</strong>
      <small class.turned={@next.has_time(transport.now)}>
        {countdown(@next, transport.now, transport.coming_repeat)}
      </small>
    </div>
    <svg
      viewBox="0 0 {width} {lane_height}"
      width={width}
      height={lane_height}
      role="img"
      aria-label="{planet.name} goes backward on {days_of(@next)}"
    >
      <g class="sheet" transform={@slide}>
        for marking in @lane.markings key marking.stretch.start {
          <MarkedStretch marking={marking}/>
        }
        for note in @lane.notes key (note.leg_number, note.mark) {
          <path
            class={note.heading.name}
            class.hollow={is_left_out(voice.track, note, studio.has_glare)}
            transform={moved_to(point_of(note))}
            d={
              if note.heading == :forward {
                "M-2.6,0 a2.6,2.6 0 1 0 0,-0.01Z"
              } else {
                "M-5,0 L4,-4.5 V4.5Z"
              }
            }
          />
        }
      </g>
    </svg>
  </div>
}

view MarkedStretch(marking: Marking) {
  (left, right) = (x_of(marking.stretch.start), x_of(marking.stretch.end))

  <g class="pass" data-days={days_of(marking.stretch)}>
    <rect x={left} y="-1" width={right - left} height={lane_height + 2.0}/>
    <text x={left + 4.0} y="13">
      if right - left > 72.0 { "℞ backward" } else { "℞" }
    </text>
    <polyline points={marking.notes.map(note => pair(point_of(note))).join(" ")}/>
  </g>
}
