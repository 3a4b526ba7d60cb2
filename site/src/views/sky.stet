import ../rules/chart { Chart, half_width, zoom_to_fit }
import ../state/studio
import ./notes { Notes }
import ./orrery { Orrery }
import ./stars { Stars }

pub view Sky() {
  <svg
    id="sky"
    viewBox="{-half_width} {-half_width} {2.0 * half_width} {2.0 * half_width}"
    role="img"
    aria-label="The sky from {studio.home.name}"
  >
    <Stars/>
    <Notes/>
    <Orrery chart={Chart { home: studio.home.orbit, zoom: zoom_to_fit(studio.system) }}/>
  </svg>
}
