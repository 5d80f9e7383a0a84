// The strip of portraits to save: a title, the portraits side by side, and a caption under each.
import browser
import ./album { Draft }
import ./inking { portrait_size }
import ./pens { Pen, pen_of, scratch_pen }
import ./portrait { Portrait }
import ./prints { print_portrait }
import ./sheet { colony_size }
import ./words { clock, remark, tally }

const gap = 28
const heading_height = 130
const caption_height = 112
const mount_color = "#eadfc8"
const typeface = `"Iowan Old Style", "Palatino Linotype", Georgia, "Liberation Serif", serif`

pub fn print_strip(canvas: HTMLCanvasElement, original: Portrait, drafts: [Draft]) {
  canvas.width = left_of(drafts.size + 1)
  canvas.height = heading_height + portrait_size + caption_height
  pen = pen_of(canvas)
  pen.fill_style = mount_color
  pen.fill_rect(0, 0, canvas.width, canvas.height)

  draw_frame(pen, 0, original, "Original", "As submitted")
  for index, draft in drafts {
    caption = "{clock(draft.portrait.seconds)} · {tally(draft.revision)}"
    draw_frame(pen, index + 1, draft.portrait, caption, remark(draft.revision))
  }
}

fn left_of(frame: Int) -> Int { gap + frame * (portrait_size + gap) }

// This is apart from the portraits, which are too slow to ink again for each letter that's typed.
pub fn print_heading(canvas: HTMLCanvasElement, title: Str) {
  pen = pen_of(canvas)
  pen.fill_style = mount_color
  pen.fill_rect(0, 0, canvas.width, heading_height)

  room = canvas.width - 2 * gap
  pen.text_align = :left
  pen.fill_style = "#2a170e"
  pen.font = "600 46px {typeface}"
  pen.fill_text(title, gap, 66, room)

  byline = "Edited by {colony_size} ants, who kept the black, cut the blue and added the red."
  pen.fill_style = "#6b563c"
  pen.font = "26px {typeface}"
  pen.fill_text(byline, gap, 104, room)
}

fn draw_frame(pen: Pen, frame: Int, portrait: Portrait, caption: Str, note: Str) {
  print = scratch_pen(portrait_size, portrait_size).canvas
  print_portrait(print, portrait)
  pen.draw_image(print, left_of(frame), heading_height)

  (middle, bottom) = (left_of(frame) + portrait_size / 2, heading_height + portrait_size)
  pen.text_align = :center
  pen.fill_style = "#2a170e"
  pen.font = "600 26px {typeface}"
  pen.fill_text(caption, middle, bottom + 42, portrait_size)
  pen.fill_style = "#a5321c"
  pen.font = "italic 26px {typeface}"
  pen.fill_text(note, middle, bottom + 80, portrait_size)
}
