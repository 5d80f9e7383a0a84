// What the page says about a sheet, its tools and its portraits.
import ./crackers { CrackerRefusal }
import ./grid { cell_count }
import ./nest { NestRefusal }
import ./portrait { Revision }
import ./sheet { Sheet, crumbs_per_pinch }
import ./sketch { Tool }

pub fn clock(seconds: Int) -> Text { "{seconds / 60}:{(seconds % 60).zero_pad(2)}" }

expect clock(5) == "0:05" and clock(754) == "12:34"

const nest_warning =
  "The nest is fenced in, so the ants can't reach most of the paper. Erase a gap."

const neglect_warning = "The ants are neglecting a cracker. Draw a line from it to their traffic."

// What to do next, or why nothing is happening. It's none while all is going well.
pub fn advice(sheet: Sheet, has_lines: Bool) -> Text? {
  // Whatever else is on the sheet, the doodler is warned just when most of it is out of reach.
  claim (result == nest_warning)
    == (sheet.is_sheltered.count(it => it) > sheet.is_sheltered.count(it => not it))

  // A neglected cracker is never passed over in silence, and no other is called neglected.
  spec has_neglect = any cracker in sheet.crackers.all { sheet.is_neglected(cracker) }
  claim if has_neglect { result is not none } else { result != neglect_warning }

  if 2 * sheet.is_sheltered.count(it => it) > cell_count { return nest_warning }

  (colony, crackers) = (sheet.colony, sheet.crackers.all)
  if not has_lines {
    return "Draw anything. Start at the nest, and the ants will find it sooner."
  }

  if colony.dropped == 0 and crackers.is_empty() {
    return "When you've drawn enough, drop crumbs on the parts that matter."
  }

  if colony.piles.is_empty() and crackers.is_empty() {
    return "The crumbs have run out. Drop more, or the lines will fade."
  }

  if colony.piles.all(pile => sheet.shelters(pile.spot))
      and crackers.all(cracker => sheet.shelters(cracker.spot)) {
    return "Every pile is fenced off from the nest. Drop another, or erase a gap."
  }

  if sheet.ticks == 0 {
    return "Fence off anything precious, and then release the ants."
  }

  if crackers.any(cracker => sheet.is_neglected(cracker)) { neglect_warning } else { none }
}

pub fn explain_tool(tool: Tool) -> Text {
  match tool {
    :scent =>
      "Drag to draw. The scent dries invisible, and the ants bring your picture back as traffic."
    :crumbs => "Drop {crumbs_per_pinch} crumbs on a part that matters. The ants refresh the lines that feed them."
    :cracker =>
      "Put down a cracker. It sheds two crumbs a second for as long as the ants keep coming."
    :fence => "Ring a favorite detail, and leave the nest outside. No ant can cross, and what they can't reach never fades."
    :eraser => "Rub out scent, fences and crackers. Only the ants can clear away crumbs."
    :nest => "Move the nest. The ants do best when it's on one of your lines."
  }
}

pub table explain_cracker_refusal(refusal: CrackerRefusal) -> Str {
  :too_close => "There's a cracker there already."
  :none_left => "Twelve crackers is the whole packet. Erase one first."
}

pub table explain_nest_refusal(refusal: NestRefusal) -> Str {
  :no_room    => "The nest needs more room than that."
  :fenced_off => "The nest can't cross a fence. Erase a gap first."
}

pub fn tally(revision: Revision) -> Text { "{revision.kept}% kept · {revision.added}% new" }

// The editors' note in the margin.
pub fn remark(revision: Revision) -> Text { "“{verdict(revision.kept, revision.added)}”" }

table verdict(kept: Int, added: Int) -> Str {
  0..=9   | 0..=9    => "We felt it could all go."
  _       | 60..=100 => "We went in another direction."
  _       | 40..=59  => "We'd like a co-author credit."
  0..=54  | _        => "Kill your darlings."
  55..=74 | _        => "It dragged in places."
  75..=89 | _        => "Trimmed for length."
  _       | 27..=39  => "We took some liberties."
  _       | 16..=26  => "Have you considered a shortcut?"
  _       | 8..=15   => "We smoothed a few transitions."
  _       | 3..=7    => "Just a few small notes."
  _       | _        => "Promising. We'll be in touch."
}

expect tally(Revision { kept: 70, added: 5 }) == "70% kept · 5% new"
expect remark(Revision { kept: 70, added: 5 }) == "“It dragged in places.”"
expect remark(Revision { kept: 80, added: 5 }) == "“Trimmed for length.”"
