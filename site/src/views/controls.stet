// The controls that start, stop and hurry the sky.
import icons { Icon }
import ../rules/player { Speed }
import ../state/transport
import ./words { day_number }

pub view Controls() {
  <div class="controls">
    <button class="primary play" on.click={transport.toggle()}>
      if transport.is_playing {
        <Icon name={icons.pause}/>"Pause"
      } else {
        <Icon name={icons.play}/>"Play"
      }
    </button>
    <button
      class="ghost icon"
      aria-label="Back to the start"
      data-tip="Back to the start"
      on.click={transport.rewind()}
    >
      <Icon name={icons.skip_back}/>
    </button>
    <div class="segmented" role="group" aria-label="Speed">
      for speed in Speed.all {
        <button
          aria-pressed={speed == transport.speed}
          data-tip="{speed.days_per_second} days a second"
          on.click={transport.set_speed(speed)}
        >
          {speed.label}
        </button>
      }
    </div>
    <span class="day muted">"Day {day_number(transport.now)}"</span>
    <span class="waiting" role="status">
      if transport.is_waiting_for_sound { <span>"Waiting for the browser to allow sound"</span> }
    </span>
  </div>
}
