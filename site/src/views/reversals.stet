// This panel lists each voice's next reversal, and the phrase that it will retrace.
import icons { Icon }
import ../rules/constellation { constellation_at }
import ../rules/reversal { reversal_at }
import ../rules/system { Voice }
import ../state/studio
import ../state/transport
import ./words { days_of }

pub view Reversals() {
  <ul class="reversals">
    for voice in studio.voices key voice.planet.hue { <ReversalRow voice={voice}/> }
  </ul>
}

view ReversalRow(voice: Voice) {
  live reversal = reversal_at(voice.track, transport.now)

  (planet, stretch) = (voice.planet, @reversal.stretch)
  phrase = @reversal.phrase(studio.ring).map(pitch => studio.scale.note_name(pitch))

  <li class={planet.hue.name} style.--hue={planet.hue.color}>
    <div>
      <p>
        <strong>{planet.name}</strong>
        if phrase.is_empty() {
          " has no notes to retrace"
        } else {
          " retraces " <b>{phrase.join(" ")}</b>
        }
      </p>
      <small class="muted">
        "in {constellation_at((stretch.from + stretch.to) / 2).title}, {days_of(stretch)}"
      </small>
    </div>
    <button
      class="ghost small"
      aria-label="New phrase for {planet.name}"
      data-tip="Pin a ready-made phrase in this stretch"
      on.click={studio.change(it => @reversal.pin_next_phrase(edit it.ring))}
    >
      <Icon name={icons.sparkles}/>"New phrase"
    </button>
    <button
      class="small"
      aria-label="Hear {planet.name} alone"
      aria-pressed={transport.soloist == planet.hue}
      data-tip="Jump to this pass, and hush the others until it's over"
      on.click={transport.toggle_solo(voice, @reversal)}
    >
      <Icon name={icons.headphones}/>"Hear alone"
    </button>
  </li>
}
