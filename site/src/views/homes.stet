import icons { Icon }
import ../state/studio

pub view HomeChooser() {
  <div role="group" aria-label="Home">
    <span class="muted">"Listen from"</span>
    for planet in studio.planets {
      is_home = planet.hue == studio.home.hue
      <button
        class="small"
        style.--hue={planet.hue.color}
        aria-label="Listen from {planet.name}"
        aria-pressed={is_home}
        on.click={studio.change(it => it.system.move_home(planet.hue))}
      >
        if is_home { <Icon name={icons.house}/> }
        {planet.name}
      </button>
    }
  </div>
}
