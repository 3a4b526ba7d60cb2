// This panel lists each voice's next reversal, and the phrase that it will retrace.
import icons { Icon }
import widgets/toasts
import ../rules/constellation { constellation_at }
import ../rules/passage { passage_around }
import ../rules/pass { Pass, pass_at }
import ../rules/system { Voice }
import ../state/studio
import ../state/transport
import ./words { days_of, reason_for }

pub view Reversals() {
  <ul class="reversals">
    for voice in studio.voices key voice.planet.hue { <ReversalRow voice={voice}/> }
  </ul>
}

fn repeat(pass: Pass) {
  passage = passage_around(pass.enters, pass.leaves) catch refusal {
    toasts.show("This pass can't be repeated. {reason_for(refusal)}", kind: :error)
    return
  }

  studio.change(it => it.passage = passage)
  transport.seek(passage.start())
  transport.play()
}

view ReversalRow(voice: Voice) {
  live pass = pass_at(voice.track, transport.now)

  (planet, stretch) = (voice.planet, @pass.stretch)
  phrase = @pass.phrase(studio.ring).map(pitch => studio.scale.note_name(pitch))

  <li class={planet.hue.name} style.--hue={planet.hue.color}>
    <div>
      <p>
        <strong>{planet.name}</strong>
        if phrase.is_empty() {
          " has no notes to retrace"
        } else {
          " retraces " <b>{phrase.join(" ")}</b>
        }
      </p>
      <small class="muted">
        "in {constellation_at((stretch.from + stretch.to) / 2).title}, {days_of(stretch)}"
      </small>
    </div>
    <button
      class="ghost small"
      aria-label="New phrase for {planet.name}"
      data-tip="Pin a ready-made phrase in this stretch"
      on.click={studio.change(it => @pass.pin_next_phrase(edit it.ring))}
    >
      <Icon name={icons.sparkles}/>"New phrase"
    </button>
    <button
      class="small"
      aria-label="Hear {planet.name} alone"
      aria-pressed={transport.soloist == planet.hue}
      data-tip="Jump to this pass, and hush the others until it's over"
      on.click={transport.toggle_solo(voice, @pass)}
    >
      <Icon name={icons.headphones}/>"Hear alone"
    </button>
    <button
      class="small"
      aria-label="Repeat {planet.name}'s pass"
      data-tip="Play this pass over and over, with the other voices"
      on.click={repeat(@pass)}
    >
      <Icon name={icons.repeat}/>"Repeat"
    </button>
  </li>
}
