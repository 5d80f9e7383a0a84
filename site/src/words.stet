// What the page says about a sheet.
import ./sheet { Sheet }

pub fn clock(seconds: Int) -> Text { "{seconds / 60}:{(seconds % 60).zero_pad(2)}" }

expect clock(5) == "0:05" and clock(754) == "12:34"

// What to do next, or why nothing is happening. It's none while all is going well.
pub fn advice(sheet: Sheet, has_lines: Bool) -> Text? {
  colony = sheet.colony
  if not has_lines {
    return "Draw anything. Start at the nest, and the ants will find it sooner."
  }

  if colony.dropped == 0 {
    return "When you've drawn enough, drop crumbs on the parts that matter."
  }

  if colony.piles.is_empty() {
    return "The crumbs have run out. Drop more, or the lines will fade."
  }

  if colony.piles.all(pile => sheet.is_sheltered[pile.spot.cell().index()]) {
    return "Every pile is fenced off from the nest. Drop another, or erase a gap."
  }

  if sheet.ticks == 0 { "Fence off anything precious, and then release the ants." } else { none }
}
