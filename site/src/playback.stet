// The controls under the paper, for the colony's time and for the lamp.
import icons { Icon }
import ./studio { Speed }
import ./words { clock }

pub view Playback() {
  live seconds = studio.sheet.seconds()

  <div class="row">
    <button class="play" class.primary={not studio.is_running} on.click={studio.toggle_running()}>
      if studio.is_running {
        <Icon name={icons.pause}/>
        "Pause"
      } else {
        <Icon name={icons.play}/>
        if studio.is_released { "Resume" } else { "Release the ants" }
      }
    </button>
    <button class="ghost" disabled={not studio.is_released} on.click={studio.rewind()}>
      <Icon name={icons.skip_back}/>
      "Rewind"
    </button>
    <span role="timer" aria-label="Time spent editing">{clock(@seconds)}</span>
    <div class="segmented" role="group" aria-label="Speed">
      for speed in Speed.all {
        <button aria-pressed={studio.speed == speed} on.click={studio.set_speed(speed)}>
          "{speed.times}×"
        </button>
      }
    </div>
    <label class="end">
      <input
        type="checkbox"
        role="switch"
        checked={studio.shows_scent}
        on.change={studio.toggle_lamp()}
      />
      "Show scent"
    </label>
  </div>
}
