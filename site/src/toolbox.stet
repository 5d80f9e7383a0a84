// The six tools, and what the chosen one does.
import icons { Icon }
import ./sheet { crumbs_per_pinch }
import ./sketch { Tool }
import ./hand
import ./undoing

pub view Toolbox() {
  <div class="tools" role="group" aria-label="Tools">
    for tool in Tool.all {
      <button
        class="tool-{tool.name}"
        aria-pressed={hand.tool == tool}
        on.click={hand.pick_up(tool)}
      >
        match tool {
          :scent => <Icon name={icons.brush}/>
          :crumbs => <Icon name={icons.cookie}/>
          :cracker => <Icon name={icons.dice_5}/>
          :fence => <Icon name={icons.fence}/>
          :eraser => <Icon name={icons.eraser}/>
          :nest => <Icon name={icons.house}/>
        }
        {tool.label}
      </button>
    }
  </div>
  <div class="explanations">
    for tool in Tool.all {
      <p class="muted" class.chosen={hand.tool == tool}>{explain(tool)}</p>
    }
  </div>
  <div class="row">
    <button
      class="icon small"
      aria-label="Undo"
      data-tip="Undo"
      disabled={not undoing.can_undo}
      on.click={undoing.undo()}
      on.keydown={repeat_undo(event)}
    >
      <Icon name={icons.undo_2}/>
    </button>
    <button
      class="icon small"
      aria-label="Redo"
      data-tip="Redo"
      disabled={not undoing.can_redo}
      on.click={undoing.redo()}
    >
      <Icon name={icons.redo_2}/>
    </button>
    if undoing.can_undo_after_rewind { <small class="muted">"Rewind to undo a mark."</small> }
  </div>
}

// A held Enter would click again and again, and each click would count as a press of its own.
fn repeat_undo(event: KeyEvent) {
  if event.key == "Enter" and event.repeat {
    event.prevent_default()
    undoing.undo(is_repeat: true)
  }
}

fn explain(tool: Tool) -> Text {
  match tool {
    :scent =>
      "Drag to draw. The scent dries invisible, and the ants bring your picture back as traffic."
    :crumbs => "Drop {crumbs_per_pinch} crumbs on a part that matters. The ants refresh the lines that feed them."
    :cracker =>
      "Put down a cracker. It sheds two crumbs a second for as long as the ants keep coming."
    :fence => "Ring a favorite detail, and leave the nest outside. No ant can cross, and what they can't reach never fades."
    :eraser => "Rub out scent, fences and crackers. Only the ants can clear away crumbs."
    :nest => "Move the nest. The ants do best when it's on one of your lines."
  }
}
