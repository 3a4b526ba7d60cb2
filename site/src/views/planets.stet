// This panel builds the solar system.
import icons { Icon }
import ../rules/glare { glare_reach }
import ../rules/orbit { max_radius, min_radius }
import ../rules/system { Instrument, Planet }
import ../rules/units { degree }
import ../state/studio
import ../state/transport

pub view Planets() {
  // The rows keep the order that they had on opening, so none jumps away while its slider is held.
  var order = studio.planets.map(planet => planet.hue)

  <ul class="planets" tabindex="-1">
    for planet in studio.planets.sorted_by(it => @order.find(it.hue) else @order.size) {
      <PlanetRow planet={planet}/>
    }
  </ul>
  <footer>
    <button class="small" disabled={studio.system.unused_hue() is none} on.click={add_planet()}>
      <Icon name={icons.plus}/>"Add a planet"
    </button>
    <small class="muted">
      "There's room for six. Farther planets take longer to go round. "
      "On a slider, Shift and an arrow move one along its orbit."
    </small>
  </footer>
  <div class="glare-switch">
    <label>
      <input
        type="checkbox"
        role="switch"
        aria-describedby="glare-hint"
        checked={studio.has_glare}
        on.change={studio.change(it => it.has_glare = checked)}
      />
      "Sun's glare"
    </label>
    <small id="glare-hint" class="muted">
      "A planet rests within {glare_reach / degree}° of the Sun, except to play a reversal."
    </small>
  </div>
}

fn add_planet() { studio.change(it => it.system.add_planet(transport.day)) }

fn set_radius(planet: Planet, radius: Int) {
  longitude = planet.orbit.longitude(transport.day)
  studio.sketch(it => it.system.place(planet.hue, radius, longitude, transport.day))
}

// The slider's own step would land too near a neighbor, and be put back. With Shift, an arrow moves
// the planet a degree round its orbit instead.
fn nudge(planet: Planet, event: KeyEvent) {
  is_up = event.key is "ArrowRight" | "ArrowUp"
  is_down = event.key is "ArrowLeft" | "ArrowDown"
  if not (is_up or is_down) or event.ctrl or event.alt or event.meta { return }
  event.prevent_default()
  if event.shift {
    orbit = planet.orbit.turned(if is_up { degree } else { -degree })
    studio.change(it => it.system.put(Planet { ..planet, orbit }))
  } else if studio.system.next_radius(planet, is_up) is some(radius) {
    set_radius(planet, radius)
    studio.keep_draft()
  }
}

fn set_instrument(planet: Planet, instrument: Instrument) {
  studio.change(it => it.system.put(Planet { ..planet, instrument }))
  transport.audition(5, instrument: instrument)
}

view PlanetRow(planet: Planet) {
  <li class={planet.hue.name} style.--hue={planet.hue.color}>
    <strong>{planet.name}</strong>
    <input
      type="range"
      aria-label="Orbit of {planet.name}"
      aria-valuetext="{planet.orbit.distance().to_fixed(2)} AU"
      min={min_radius}
      max={max_radius}
      value={Int(planet.orbit.radius)}
      on.keydown={nudge(planet, event)}
      on.input={set_radius(planet, value)}
      on.change={studio.keep_draft()}
      on.pointerup={studio.keep_draft()}
      on.pointercancel={studio.drop_draft()}
    />
    <small class="muted">
      "{planet.orbit.distance().to_fixed(2)} AU · {planet.orbit.year().to_fixed(0)} days"
    </small>
    <select
      aria-label="Instrument of {planet.name}"
      value={planet.instrument}
      on.change={set_instrument(planet, value)}
    >
      for instrument in Instrument.all {
        <option value={instrument.name}>{instrument.label}</option>
      }
    </select>
    if planet.hue == studio.home.hue {
      <span class="home" role="img" aria-label="Home" data-tip="Home only listens">
        <Icon name={icons.house}/>
      </span>
    } else {
      <button
        class="ghost icon small"
        aria-label="Mute {planet.name}"
        aria-pressed={planet.is_muted}
        on.click={studio.change(it => it.system.put(Planet {
          ..planet,
          is_muted: not planet.is_muted,
        }))}
      >
        <Icon name={if planet.is_muted { icons.volume_x } else { icons.volume_2 }}/>
      </button>
    }
    <button
      class="ghost icon small"
      aria-label="Remove {planet.name}"
      disabled={not studio.system.can_remove(planet.hue)}
      on.click={studio.change(it => it.system.remove(planet.hue))}
    >
      <Icon name={icons.x}/>
    </button>
  </li>
}
