// The tool in the doodler's hand, and the mark that it's making.
import widgets/toasts
import ./drag { Drag }
import ./grid { Spot }
import ./nest { refusal_to_move }
import ./sketch { Tool }
import ./studio
import ./words

pub type Hand = pointer(id: Int) | keyboard

// A mark that's still being made, and what's making it.
data Stroke { hand: Hand, drag: Drag }

pub var tool = Tool.scent
var stroke: Stroke? = none

pub live pressing = @stroke?.hand

pub fn pick_up(chosen: Tool) { @tool = chosen }

// While one finger is drawing, any other is ignored, such as the side of a hand.
pub fn press(hand: Hand, spot: Spot) {
  if @pressing is some(:pointer(_)) and @pressing != hand { return }

  finish_stroke()
  if reason_to_refuse(spot) is some(reason) {
    toasts.show(reason)
    return
  }

  drag = Drag(@tool, spot)
  for segment in drag.mark.segments() { studio.apply(@tool, segment) }
  @stroke = Stroke { hand, drag }
}

fn reason_to_refuse(spot: Spot) -> Text? {
  sheet = studio.sheet
  match @tool {
    :cracker => words.explain_cracker_refusal(try sheet.crackers.refusal_at(spot))
    :nest => words.explain_nest_refusal(try refusal_to_move(sheet.colony.nest, spot, sheet.fences))
    :scent | :crumbs | :fence | :eraser => none
  }
}

pub fn move_to(hand: Hand, spot: Spot) {
  if edit @stroke is some(stroke) and stroke.hand == hand {
    segment = stroke.drag.extend(spot) else return
    studio.apply(stroke.drag.mark.tool, segment)
  }
}

pub fn lift(hand: Hand) {
  if @pressing == hand { finish_stroke() }
}

pub fn finish_stroke() {
  ended = @stroke.take() else return
  finished = ended.drag.finish()
  for segment in finished.added { studio.apply(finished.mark.tool, segment) }
  studio.keep_mark(finished.mark)
}
