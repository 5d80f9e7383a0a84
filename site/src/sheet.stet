// A sheet of paper with a colony on it. The page changes it only through the methods here.
import random { Rng }
import ./ant { Ant, ticks_per_second }
import ./colony {
  Colony, Pile, are_rehoused, heap_limit, heaped_at, is_one_stride, loose_at, piled_at, takers,
}
import ./crackers { Cracker, Crackers }
import ./fences { Fences, pens_hold }
import ./grid { Cell, Segment, Spot, cell_count }
import ./instinct { follows_instinct }
import ./layer { Layer, Share, brush_radius }
import ./nest { refusal_to_move }
import ./rings { is_fenced }
import ./sketch { Mark, Sketch, Tool }

pub const colony_size = 700
pub const crumbs_per_pinch = 250
pub const eraser_radius = 18.0

// A drawn line is half as strong as scent can be, which leaves the ants room to strengthen it.
pub const drawn_strength = 0.5

// Half-lives are in seconds.
const scent_half_life = 25.0
const footprints_half_life = 6.0
const wetness_half_life = 1.5
const ticks_between_fades = 10

const ticks_until_neglected = 15 * ticks_per_second

const footprint_strength = 0.006

const no_shelter = List.filled(cell_count, false)

pub type Sheet {
  pub readonly colony: Colony,
  pub readonly crackers: Crackers = Crackers(),
  pub readonly scent: Layer = Layer(),
  // The scent as the doodler drew it, before any of it faded or was refreshed.
  pub readonly drawn: Layer = Layer(),
  // These two are only to look at. New scent glistens until it dries, and traffic leaves a smudge.
  pub readonly wetness: Layer = Layer(),
  pub readonly footprints: Layer = Layer(),
  pub readonly fences: Fences = Fences(),
  // For each cell, whether it's fenced off from the nest. A new pen may not count until its mark
  // ends.
  pub readonly is_sheltered: List<Bool> = no_shelter,
  pub readonly ticks: Int = 0,
  rng: Rng,
}
  claim @is_sheltered.size == cell_count
  // Sheltered paper always has a fence all the way round it, with the nest on the other side.
  claim @fences.surrounds(@is_sheltered) and not @colony.nest.cell().is_in(@is_sheltered)
  // Every heap has its cracker, so there's none for a new cracker to adopt.
  claim every spot: Spot {
    heaped_at(@colony.piles, spot) == 0 or any cracker in @crackers.all { cracker.spot == spot }
  }
  claim @ticks >= 0 and every cracker in @crackers.all { cracker.last_shed <= @ticks }
  // Only a tool or time changes the colony, the crackers or the scent.
  claim every pub method except [apply, tick] {
    identical(@colony, old @colony)
      and identical(@scent, old @scent)
      and identical(@crackers, old @crackers)
  }
  // Only a tool moves the nest, or changes the fences or the record of what was drawn.
  claim every pub method except [apply] {
    @colony.nest == old @colony.nest
      and identical(@fences, old @fences)
      and identical(@drawn, old @drawn)
  }

pub spec fn Sheet.shelters_every_pen(self) -> Bool {
  @fences.cuts_off_exactly(@is_sheltered, @colony.nest.cell())
}

pub fn Sheet.new(sketch: Sketch, seed: Int, ants: Size = colony_size) -> Sheet {
  claim result.shelters_every_pen()
  claim result.colony.nest == sketch.latest_nest()
  claim every ant in result.colony.ants { ant.spot == sketch.latest_nest() }
  claim result.colony.dropped == sketch.marks.sum(crumbs_of)
  claim every pile in result.colony.piles { not pile.is_heap }

  // Every fence in the sketch is standing, unless the eraser was used after it.
  claim has_its_fences(sketch.marks, result.fences)

  var rng = random.new(seed)
  colony = Colony(sketch.latest_nest(), ants, edit rng)
  spec first = colony
  var sheet = Sheet { colony, rng }
  for mark in sketch.marks {
    invariant sheet.colony.nest == first.nest and identical(sheet.colony.ants, first.ants)
    invariant every pile in sheet.colony.piles { not pile.is_heap }

    replay(edit sheet, mark)
  }

  sheet.find_shelter()
  sheet
}

pub spec fn has_its_fences(marks: [Mark], fences: Fences) -> Bool {
  every index, mark in marks {
    is_spared = every later in index..marks.size { marks[later].tool != :eraser }
    if mark.tool == :fence and is_spared { is_fenced(mark.line(), fences) }
  }
}

pub spec fn crumbs_of(mark: Mark) -> Int {
  if mark.tool == :crumbs { crumbs_per_pinch * (mark.points.size + 1) } else { 0 }
}

fn replay(edit sheet: Sheet, mark: Mark) {
  claim sheet.colony.dropped == old sheet.colony.dropped + crumbs_of(mark)
  claim sheet.colony.nest == old sheet.colony.nest
  claim identical(sheet.colony.ants, old sheet.colony.ants)
  claim if mark.tool != :eraser { sheet.fences.keeps(old sheet.fences) }
  claim if mark.tool == :fence { is_fenced(mark.line(), sheet.fences) }

  // A new colony is already where the last move left the nest.
  if mark.tool == :nest { return }

  for done, segment in mark.segments() {
    invariant sheet.colony.dropped
      == old sheet.colony.dropped + (if mark.tool == :crumbs { crumbs_per_pinch * done } else { 0 })
    invariant if mark.tool == :fence {
      every index in 0..done { sheet.fences.runs_along(mark.line().segment_at(index)) }
    }

    sheet.apply(mark.tool, segment)
  }
}

pub fn Sheet.seconds(self) -> Int { @ticks / ticks_per_second }

pub fn Sheet.shelters(self, spot: Spot) -> Bool { @is_sheltered[spot.cell().index()] }

// A heap grows only when its cracker sheds, so one that's full has been full ever since.
pub fn Sheet.is_neglected(self, cracker: Cracker) -> Bool {
  claim result
    == (not cracker.spot.cell().is_in(@is_sheltered)
      and heaped_at(@colony.piles, cracker.spot) == 50
      and @ticks >= cracker.last_shed + 15 * 60)

  not @shelters(cracker.spot)
    and @colony.heap_at(cracker.spot) == heap_limit
    and @ticks - cracker.last_shed >= ticks_until_neglected
}

pub fn Sheet.apply(edit self, tool: Tool, segment: Segment) {
  // Only the Nest tool moves the nest, and no ant moves but those that are inside it.
  claim if tool == :nest and refusal_to_move(old @colony.nest, segment.to, old @fences) is none {
    @colony.nest == segment.to and are_rehoused(old @colony.ants, @colony.ants, segment.to)
  } else {
    @colony.nest == old @colony.nest and identical(@colony.ants, old @colony.ants)
  }

  // Moving the nest changes nothing on the paper, and none of the four counts.
  claim if tool == :nest {
    identical(self, Sheet { ..old self, colony: @colony })
      and @colony.on_ground() == old @colony.on_ground()
      and @colony.in_jaws() == old @colony.in_jaws()
  }

  // No tool takes an ant or a crumb into or out of any pen, whether or not it's in the nest.
  claim every index, ant in old @colony.ants {
    not (old @fences).separates(ant.spot.cell(), @colony.ants[index].spot.cell())
  }

  claim every pen: List<Bool> {
    pinched = if tool == :crumbs and segment.to.cell().is_in(pen) { crumbs_per_pinch } else { 0 }
    if (old @fences).surrounds(pen) {
      @colony.crumbs_in(pen) == (old @colony).crumbs_in(pen) + pinched
    }
  }

  // Only a pinch of crumbs counts as dropped.
  claim @colony.dropped
    == old @colony.dropped + (if tool == :crumbs { crumbs_per_pinch } else { 0 })

  // No tool takes a crumb from the nest or a pile. A pinch lands where it was dropped.
  claim @colony.in_nest == old @colony.in_nest
  claim match tool {
    :crumbs =>
      @colony.piles == old @colony.piles + [Pile { spot: segment.to, crumbs: crumbs_per_pinch }]
    :eraser => loosens_only_near(segment, old @colony.piles, @colony.piles)
    :scent | :cracker | :fence | :nest => @colony.piles == old @colony.piles
  }

  // A cracker is put down unless it's refused, and stays until the eraser passes over it.
  claim match tool {
    :cracker if (old @crackers).refusal_at(segment.to) is none =>
      @crackers.all == old @crackers.all + [Cracker { spot: segment.to }]
    :eraser => @crackers.all == spared_by(segment, old @crackers.all)
    else => @crackers.all == old @crackers.all
  }

  // Only the eraser takes a fence down, and only beside a cell that it passed over.
  claim match tool {
    :scent | :crumbs | :cracker | :nest => identical(@fences, old @fences)
    :fence => @fences.keeps(old @fences) and @fences.runs_along(segment)
    :eraser => opens_only_near(segment, old @fences, @fences)
  }

  // Scent changes only under the brush or the eraser, so a sheltered detail elsewhere is safe.
  claim match tool {
    :crumbs | :cracker | :fence | :nest =>
      identical(@scent, old @scent) and identical(@drawn, old @drawn)
    :scent => @scent.differs_only_near(segment, brush_radius, old @scent)
    :eraser => @scent.differs_only_near(segment, eraser_radius, old @scent)
  }

  // Only a fence that's still being drawn can leave a pen without shelter.
  claim if tool != :fence and old @shelters_every_pen() { @shelters_every_pen() }
  claim if tool != :eraser { identical(@is_sheltered, old @is_sheltered) }

  match tool {
    :scent => {
      @scent.paint(segment, drawn_strength)
      @drawn.paint(segment, drawn_strength)
      @wetness.paint(segment, 1.0)
    }
    :crumbs => @colony.drop_crumbs(segment.to, crumbs_per_pinch)
    :cracker => @crackers.put_down(segment.to)
    :fence => @fences.build(segment)
    :eraser => @erase(segment)
    :nest => if refusal_to_move(@colony.nest, segment.to, @fences) is none {
      @colony.move_nest(segment.to)
    }
  }
}

pub spec fn opens_only_near(segment: Segment, before: Fences, after: Fences) -> Bool {
  every a: Cell {
    every b: Cell {
      if a.is_beside(b) and after.allows(a, b) != before.allows(a, b) {
        after.allows(a, b) and (is_under_eraser(segment, a) or is_under_eraser(segment, b))
      }
    }
  }
}

pub spec fn is_under_eraser(segment: Segment, cell: Cell) -> Bool {
  segment.distance_to(cell.center()) < eraser_radius
}

// The 18 pixels are written out, so that a slip in eraser_radius can't change the rule too.
pub spec fn spared_by(segment: Segment, crackers: [Cracker]) -> [Cracker] {
  crackers.filter(cracker => not (segment.distance_to(cracker.spot) < 18.0))
}

// Each pile keeps its place and its crumbs, and a heap stays one unless its cracker is erased.
pub spec fn loosens_only_near(segment: Segment, before: [Pile], after: [Pile]) -> Bool {
  after.size == before.size and every index, pile in before {
    after[index]
      == if segment.distance_to(pile.spot) < 18.0 { Pile { ..pile, is_heap: false } } else { pile }
  }
}

// Crumbs are left where they lie, since each one has to stay accounted for.
fn Sheet.erase(edit self, segment: Segment) {
  claim opens_only_near(segment, old @fences, @fences)
  claim @scent.differs_only_near(segment, eraser_radius, old @scent)
  claim if old @shelters_every_pen() { @shelters_every_pen() }

  var has_opened_shelter = false
  for cell in segment.cells_within(eraser_radius) {
    invariant opens_only_near(segment, old @fences, @fences)
    invariant has_opened_shelter or @fences.surrounds(@is_sheltered)

    @scent.wipe(cell)
    @drawn.wipe(cell)
    @wetness.wipe(cell)
    @footprints.wipe(cell)
    @fences.clear_around(cell)
    if cell.is_at_border_of(@is_sheltered) { has_opened_shelter = true }
  }

  // Taking rails down makes no new pen.
  prove every pen: List<Bool> {
    if @fences.surrounds(pen) { (old @fences).surrounds(pen) }
  }

  // The ants don't wait for the mark to end before they walk in.
  if has_opened_shelter { @is_sheltered = @fences.cut_off_from(@colony.nest.cell()) }

  @crackers.remove_near(segment, eraser_radius)
  @colony.loosen_heaps_near(segment, eraser_radius)
}

// This searches the whole sheet, so it's done when a mark ends, and not for each of its segments.
pub fn Sheet.find_shelter(edit self) {
  claim identical(self, Sheet { ..old self, is_sheltered: @is_sheltered })
  claim @shelters_every_pen()

  @is_sheltered = @fences.cut_off_from(@colony.nest.cell())
}

pub fn Sheet.tick(edit self) {
  claim @ticks == old @ticks + 1 and identical(@fences, old @fences)
  claim identical(@is_sheltered, old @is_sheltered)
  claim is_one_stride(old @colony.ants, @colony.ants, @fences)
  claim every index, ant in @colony.ants {
    follows_instinct(ant, index, old @colony, old @scent, @fences, old @rng)
  }

  // The only new crumbs are those that the crackers shed on their turn.
  claim @crackers.have_taken_turns(old @crackers, @colony, @ticks, @is_sheltered)
  claim @colony.dropped == old @colony.dropped + @crackers.shed_in_all(@ticks)

  // Each goes onto its own cracker's heap.
  claim every spot: Spot {
    heaped_at(@colony.piles, spot)
        <= heaped_at(old @colony.piles, spot) + @crackers.shed_at(spot, @ticks)
      and loose_at(@colony.piles, spot) <= loose_at(old @colony.piles, spot)
  }

  // No crumb has been carried, picked up, handed in or shed through the fence of any pen.
  claim every pen: List<Bool> {
    if @fences.surrounds(pen) {
      @colony.crumbs_in(pen) == (old @colony).crumbs_in(pen) + @crackers.shed_in(pen, @ticks)
    }
  }

  // The piles at each spot lose a crumb only for each ant that touches them and has just got one.
  claim every spot: Spot {
    0
      <= piled_at(old @colony.piles, spot)
        + @crackers.shed_at(spot, @ticks)
        - piled_at(@colony.piles, spot)
      <= takers(old @colony.ants, @colony.ants, @colony.ants.size, spot, @fences)
  }

  // No ant gets into sheltered paper, or out of it.
  claim every index, ant in @colony.ants {
    ant.spot.cell().is_in(@is_sheltered)
      == (old @colony.ants)[index].spot.cell().is_in(@is_sheltered)
  }

  // A detail that's fenced off is neither faded nor refreshed, even by an ant that's shut in.
  claim every index in 0..cell_count {
    if @is_sheltered[index] { identical(@scent.levels[index], old @scent.levels[index]) }
  }

  // A pile has no smell of its own, which would tell the ants where it is.
  claim rises_only_under_carriers(old @scent, @scent, @colony.ants)

  @colony.tick(@scent, @fences, edit @rng)
  prove every index, ant in @colony.ants {
    ant.spot.cell().is_in(@is_sheltered)
      == (old @colony.ants)[index].spot.cell().is_in(@is_sheltered)
  } by {
    pens_hold(@fences, @is_sheltered, (old @colony.ants)[index].spot.cell(), ant.spot.cell())
  }

  lay_scent(edit @scent, @colony, @is_sheltered)
  leave_footprints(edit @footprints, @colony, @is_sheltered)

  @ticks += 1
  @crackers.shed(edit @colony, @ticks, @is_sheltered)
  if @ticks % ticks_between_fades == 0 {
    @scent.fade(share_left(scent_half_life), @is_sheltered)
    @footprints.fade(share_left(footprints_half_life), no_shelter)
    @wetness.fade(share_left(wetness_half_life), no_shelter)
  }
}

pub spec fn rises_only_under_carriers(before: Layer, after: Layer, ants: [Ant]) -> Bool {
  every index in 0..cell_count {
    if after.levels[index] > before.levels[index] {
      any ant in ants { ant.has_crumb() and ant.spot.cell().index() == index }
    }
  }
}

fn lay_scent(edit scent: Layer, colony: Colony, is_sheltered: [Bool]) {
  claim rises_only_under_carriers(old scent, scent, colony.ants)
  claim every index in 0..cell_count {
    if is_sheltered.get(index) == true { identical(scent.levels[index], old scent.levels[index]) }
  }

  for ant in colony.ants {
    cell = ant.spot.cell()
    if not is_sheltered[cell.index()] { scent.add(cell, ant.scent_to_lay(colony.nest)) }
  }
}

fn leave_footprints(edit footprints: Layer, colony: Colony, is_sheltered: [Bool]) {
  for ant in colony.ants {
    cell = ant.spot.cell()
    if ant.is_outside() and not is_sheltered[cell.index()] {
      footprints.add(cell, footprint_strength)
    }
  }
}

fn share_left(half_life: F64) -> Share {
  (-F64(ticks_between_fades) / F64(ticks_per_second) / half_life).exp2()
}
