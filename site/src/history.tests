import ./samples { Sample }
import ./shapes { at }

type Step = draw | undo | hold_undo | redo | reopen

// One of the doodler's marks, as the model has it.
data Made { mark: Mark, is_from_this_visit: Bool = true }

test "Undo takes back just the doodler's marks, latest first, and repeats only on this visit's" (
  sample: Sample?,
  steps: List<Step>,
) {
  base = sample?.sketch() else Sketch.blank()
  var history = History(base), made = List<Made>(), undone = List<Made>()
  for number, step in steps {
    match step {
      :draw => {
        mark = Mark { tool: :crumbs, start: at(number, 100) }
        history.add(mark)
        made.push(Made { mark })
        undone.clear()
      }
      :undo | :hold_undo => {
        is_due = made.last() is some(latest) and (step == :undo or latest.is_from_this_visit)
        expect history.undo(step == :hold_undo) == is_due
        if is_due and made.pop() is some(latest) { undone.push(latest) }
      }
      :redo => {
        expect history.redo() == not undone.is_empty()
        if undone.pop() is some(next) { made.push(next) }
      }
      :reopen => {
        history = History(history.sketch)
        for edit earlier in made { earlier.is_from_this_visit = false }
        undone.clear()
      }
    }

    expect history.sketch == Sketch { ..base, marks: base.marks + made.map(it => it.mark) }
    expect history.has_own_marks() == not made.is_empty()
    expect history.can_redo() == not undone.is_empty()
  }
}

test "Undo stops at the Castle's own marks, in a drawing from when it had pinches" {
  var marks = Sample.castle.sketch().marks
  for edit mark in marks {
    if mark.tool == :cracker { mark.tool = :crumbs }
  }

  castle = Sketch { nest: at(360, 640), marks }
  var history =
    History(Sketch { ..castle, marks: marks + [Mark { tool: :scent, start: at(9, 9) }] })
  expect history.undo(false) and not history.undo(false) and history.sketch == castle
}
