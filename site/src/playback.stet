// The controls under the paper, for the colony's time and for the lamp.
import icons { Icon }
import ./discarding
import ./studio
import ./timekeeping { Speed }
import ./words { clock }

pub view Playback() {
  live seconds = studio.sheet.seconds()

  <div class="row">
    <button
      class="play"
      class.primary={not timekeeping.is_running}
      on.click={timekeeping.toggle_running()}
    >
      if timekeeping.is_running {
        <Icon name={icons.pause}/>
        "Pause"
      } else {
        <Icon name={icons.play}/>
        if timekeeping.is_released { "Resume" } else { "Release the ants" }
      }
    </button>
    <button class="ghost" disabled={not timekeeping.is_released} on.click={discarding.rewind()}>
      <Icon name={icons.skip_back}/>
      "Rewind"
    </button>
    <span role="timer" aria-label="Time spent editing">{clock(@seconds)}</span>
    <div class="segmented" role="group" aria-label="Speed">
      for speed in Speed.all {
        <button aria-pressed={timekeeping.speed == speed} on.click={timekeeping.set_speed(speed)}>
          "{speed.times}×"
        </button>
      }
    </div>
    <label class="end">
      <input
        type="checkbox"
        role="switch"
        checked={studio.shows_scent}
        on.change={studio.toggle_lamp()}
      />
      "Show scent"
    </label>
  </div>
}
