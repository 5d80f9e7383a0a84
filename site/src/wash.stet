// The color of the paper under the ants, with one pixel for each cell.
import ./color { Color, rgb, to_pixels }
import ./grid { cell_count }
import ./portrait { line_depth }
import ./sheet { Sheet }

const paper = rgb(247, 239, 222)
const sheltered_paper = rgb(224, 235, 208)
const sheltered_ink = rgb(44, 92, 68)
const smudge = rgb(176, 128, 78)
const sheen = rgb(150, 190, 222)

const lamplit_paper = rgb(62, 46, 108)
const lamplit_shelter = rgb(48, 72, 112)
const faint_glow = rgb(176, 120, 255)
const bright_glow = rgb(205, 255, 240)

pub fn wash(sheet: Sheet, shows_scent: Bool) -> List<u8> {
  to_pixels(cell_count, index => {
    if shows_scent { by_lamplight(sheet, index) } else { by_daylight(sheet, index) }
  })
}

// Dry scent is invisible, except behind a fence, where no traffic could show it.
fn by_daylight(sheet: Sheet, index: Int) -> Color {
  if sheet.is_sheltered[index] {
    return sheltered_paper.toward(sheltered_ink, 0.55 * (line_depth(sheet.scent, index) - 0.7))
  }

  trodden = paper.toward(smudge, 0.85 * sheet.footprints.levels[index].sqrt() - 0.1)
  trodden.toward(sheen, sheet.wetness.levels[index])
}

fn by_lamplight(sheet: Sheet, index: Int) -> Color {
  scent = sheet.scent.levels[index]
  ground = if sheet.is_sheltered[index] { lamplit_shelter } else { lamplit_paper }
  ground.toward(faint_glow, 1.8 * scent.sqrt()).toward(bright_glow, 1.8 * scent - 0.3)
}
