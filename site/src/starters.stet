// The ways to begin another drawing.
import icons { Icon }
import ./drawing
import ./samples { Sample }
import ./discarding
import ./timekeeping

pub view Starters() {
  <section>
    <h2>"Start another"</h2>
    <button
      class="blank"
      class.primary={timekeeping.is_running and not drawing.is_own_work}
      on.click={discarding.start_from(none)}
    >
      <Icon name={icons.pencil}/>
      "Draw your own"
    </button>
    for sample in Sample.all {
      <button class="small" on.click={discarding.start_from(sample)}>{sample.label}</button>
    }
    if drawing.has_other {
      <button class="other small" on.click={discarding.open_other_drawing()}>
        "Open another of your drawings"
      </button>
    }
  </section>
}
