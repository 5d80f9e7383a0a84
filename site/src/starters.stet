// The ways to begin another drawing.
import icons { Icon }
import ./drawing
import ./samples { Sample }
import ./studio

pub view Starters() {
  <section>
    <h2>"Start another"</h2>
    <button
      class="blank"
      class.primary={studio.is_running and not drawing.is_own_work}
      on.click={studio.start_from(none)}
    >
      <Icon name={icons.pencil}/>
      "Draw your own"
    </button>
    for sample in Sample.all {
      <button class="small" on.click={studio.start_from(sample)}>{sample.label}</button>
    }
    if drawing.has_other {
      <button class="other small" on.click={studio.open_other_drawing()}>
        "Open another of your drawings"
      </button>
    }
  </section>
}
