// The six tools, and what the chosen one does.
import icons { Icon }
import ./sketch { Tool }
import ./hand
import ./undoing
import ./words { explain_tool }

pub view Toolbox() {
  <div class="tools" role="group" aria-label="Tools">
    for tool in Tool.all {
      <button
        class="tool-{tool.name}"
        aria-pressed={hand.tool == tool}
        on.click={hand.pick_up(tool)}
      >
        match tool {
          :scent => <Icon name={icons.brush}/>
          :crumbs => <Icon name={icons.cookie}/>
          :cracker => <Icon name={icons.dice_5}/>
          :fence => <Icon name={icons.fence}/>
          :eraser => <Icon name={icons.eraser}/>
          :nest => <Icon name={icons.house}/>
        }
        {tool.label}
      </button>
    }
  </div>
  <div class="explanations">
    for tool in Tool.all {
      <p class="muted" class.chosen={hand.tool == tool}>{explain_tool(tool)}</p>
    }
  </div>
  <div class="row">
    <button
      class="icon small"
      aria-label="Undo"
      data-tip="Undo"
      disabled={not undoing.can_undo}
      on.click={undoing.undo()}
      on.keydown={repeat_undo(event)}
    >
      <Icon name={icons.undo_2}/>
    </button>
    <button
      class="icon small"
      aria-label="Redo"
      data-tip="Redo"
      disabled={not undoing.can_redo}
      on.click={undoing.redo()}
    >
      <Icon name={icons.redo_2}/>
    </button>
    if undoing.can_undo_after_rewind { <small class="muted">"Rewind to undo a mark."</small> }
  </div>
}

// A held Enter would click again and again, and each click would count as a press of its own.
fn repeat_undo(event: KeyEvent) {
  if event.key == "Enter" and event.repeat {
    event.prevent_default()
    undoing.undo(is_repeat: true)
  }
}
