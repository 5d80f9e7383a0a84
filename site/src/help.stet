// How the ants decide, and the keyboard shortcuts.
import icons { Icon }
import widgets/dialog
import widgets/shortcuts
import ./keys

pub view Help() {
  var is_open = false

  <button class="ghost" on.click={@is_open = true}><Icon name={icons.info}/>"How it works"</button>
  if @is_open {
    <dialog.Dialog aria-label="How it works" on.close={@is_open = false}>
      // With the focus on Close, a phone would open this scrolled to its end.
      <h2 tabindex="-1" autofocus>"How it works"</h2>
      <p>
        "No ant can see your picture. Each one knows only the scent just ahead of it, which "
        "way home lies, and what it has bumped into."
      </p>
      <p>
        "An ant that finds a crumb lays fresh scent as it carries it back, and leans toward the "
        "nest as it goes. Scent fades wherever the ants can reach, so the lines that feed nobody "
        "vanish, and the rest creep toward shortcuts."
      </p>
      <p>
        "A pinch of crumbs is soon gone, but a cracker never runs out. It sheds two crumbs a second "
        "onto its own heap, and waits while that has 50 or is fenced off. The ants can't smell it, "
        "so draw a line to it. If its heap stays full for 15 seconds, it's flagged as neglected. A "
        "packet has twelve."
      </p>
      <p>
        "The ants do best when their nest is on one of your lines, so press with the Nest tool to "
        "move it there, even while they run. Its crumbs go with it, and so do the ants that haven't "
        "come out yet. The rest take the new place for home at once. The nest needs some room from "
        "the paper's edge, and can't be moved into or out of a closed fence."
      </p>
      <p>"To draw without a pointer, Tab to the paper, and use the arrow keys and Space."</p>
      <shortcuts.Sheet commands={keys.commands}/>
      <footer><button on.click={@is_open = false}>"Close"</button></footer>
    </dialog.Dialog>
  }
}
