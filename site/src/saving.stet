// The dialog in which a strip is previewed, given a title and downloaded.
import browser
import icons { Icon }
import widgets/dialog
import widgets/toasts
import ./strip { print_heading, print_strip }
import ./studio

const default_title = "Ants edited my drawing"
const file_name = "ants-edit-your-drawing.png"

pub view SaveDialog(on.close) {
  // The colony works on behind the dialog, so this holds the strip still while it's looked at.
  var drafts = studio.album.drafts
  var typed_title = ""
  live title = if @typed_title.is_blank() { "{default_title}" } else { "{@typed_title.trim()}" }

  fn print(canvas: HTMLCanvasElement) {
    print_strip(canvas, studio.original, @drafts)
    print_heading(canvas, @title)
  }

  task show_title {
    restart on @title

    await next_draw()
    canvas = document.element("canvas#strip")
    print_heading(canvas, @title)
  }

  action download() {
    skip if running

    canvas = document.element("canvas#strip")
    picture = await canvas.blob("image/png") else {
      toasts.show("This browser couldn't make the picture.", kind: :error)
      return
    }

    Files.download(File([picture], file_name, type: "image/png"))
    studio.note_saved(@drafts)
    toasts.show("Downloaded {file_name}", kind: :success)
    await on.close()
  }

  <dialog.Dialog class="saving" aria-label="Save the strip" on.close={on.close()}>
    <form on.submit={download()}>
      <h2>"Save the strip"</h2>
      <div class="preview">
        <canvas id="strip" role="img" aria-label="The strip" on.mount={print(element)}></canvas>
      </div>
      <label>
        "Title"
        <input autofocus maxlength="60" placeholder={default_title} value={edit @typed_title}/>
      </label>
      <footer>
        <button type="button" on.click={on.close()}>"Cancel"</button>
        <button class="primary"><Icon name={icons.download}/>"Download"</button>
      </footer>
    </form>
  </dialog.Dialog>
}
