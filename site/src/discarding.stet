// The ways to give up a run or a drawing, each of which asks first if that would lose any work.
import router
import widgets/dialog
import ./drawing
import ./hand
import ./samples { Sample }
import ./sketch { Sketch }
import ./studio
import ./timekeeping

live has_unsaved_work = studio.album.is_unsaved or hand.pressing is not none or drawing.is_unsaved

task guard_unsaved_work {
  run while @has_unsaved_work

  await router.ask_before_leaving("Discard what hasn't been saved?")
}

pub action rewind() {
  skip if running

  hand.finish_stroke()
  if studio.album.is_unsaved and not await may_discard("the unsaved portraits") { return }

  start_over(is_running: false)
}

// With no sample, the sheet is blank, and the ants wait for the doodler.
pub action start_from(sample: Sample?) {
  skip if running

  hand.finish_stroke()
  has_work = drawing.is_own_work or studio.album.is_unsaved
  if has_work and not await may_discard("this drawing and its portraits") { return }

  drawing.discard_for(sample?.sketch() else Sketch.blank())
  hand.pick_up(:scent)
  start_over(is_running: sample is not none)
}

pub action open_other_drawing() {
  skip if running

  hand.finish_stroke()
  if @has_unsaved_work and not await may_discard("what hasn't been saved") { return }

  if drawing.open_other() { start_over(is_running: false) }
}

fn start_over(is_running: Bool) {
  studio.start_new_colony()
  timekeeping.set_running(is_running)
}

fn may_discard(what: Str) -> Bool {
  await dialog.confirm("Discard {what}?", accept: "Discard", decline: "Keep", is_destructive: true)
}
