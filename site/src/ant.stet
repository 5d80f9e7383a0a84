// One ant. Its steering is given only its senses, its own bumps and a random whim, so it can't know
// where the crumbs or the fences are, or what the drawing looks like. All turns are in radians a
// tick, clockwise.
import math { pi, tau }
import ./fences { Fences }
import ./grid { Spot }
import ./layer { Share }
import ./senses { Senses }
import ./stride { Stride }

pub const ticks_per_second = 60

// Scent that's much fainter than this hardly turns an ant.
const faint_scent = 0.08

// An ant that has smelled nothing for this long gives up, and so does one that has found no crumb.
const ticks_until_lost = 5 * ticks_per_second
const ticks_until_tired = 60 * ticks_per_second

// If an ant circles for this long without a bump, the fence that it was following has been erased.
const strides_until_fence_is_gone = 60

// An ant's sum of the strides that it has gained runs short as it curves round the nest. Without
// this much more for each, it could pass just inside the place where it bumped, and never notice.
const allowance_for_curve = 0.005

// A detour may last as long as the errand has already, and this much more.
const spare_ticks_for_detour = 15 * ticks_per_second

pub type Errand = searching | carrying | giving_up

// An ant that bumps into something on its way home feels its way along it, until it's nearer home
// than it was at that bump. So it can't come back to the same dead end.
pub data Detour {
  // How much farther from home it has got, by adding up which way home lay at each stride.
  strides_behind: F64 = 0.0,
  strides_since_bump: Int = 0,
  // The time on its errand when it will try the other way round.
  deadline: Int,
}

pub data Ant {
  spot: Spot,
  // In radians, clockwise from the east.
  heading: F64,
  // In grains a tick.
  pace: F64 = 22.0,
  // An ant keeps to one way round an obstacle until a detour fails, so that it doesn't dither.
  veers_right: Bool = true,
  // A scout now and then leaves its line, which is how the loose parts of a drawing are found.
  is_scout: Bool = false,
  errand: Errand = :searching,
  ticks_on_errand: Int = 0,
  ticks_off_scent: Int = 0,
  ticks_of_straying: Int = 0,
  ticks_of_rest: Int = 0,
  // Whether something was in the way of its last stride.
  has_bumped: Bool = false,
  detour: Detour? = none,
  // Whether it has begun a detour on this errand.
  is_wary: Bool = false,
}

pub fn Ant.has_crumb(self) -> Bool { @errand == :carrying }
pub fn Ant.is_outside(self) -> Bool { @ticks_of_rest <= 0 }
fn Ant.seconds_on_errand(self) -> F64 { F64(@ticks_on_errand) / F64(ticks_per_second) }

fn Ant.veer(self, angle: F64) -> F64 {
  if @veers_right { angle } else { -angle }
}

// Turns round, to go back the way that it came.
pub fn Ant.begin(edit self, errand: Errand) {
  @errand = errand
  @heading += pi
  @ticks_on_errand = 0
  @ticks_off_scent = 0
  @ticks_of_straying = 0
  @has_bumped = false
  @detour = none
  @is_wary = false
}

// `whim` is a random number from -1 to 1.
pub fn Ant.steer(edit self, senses: Senses, whim: F64) {
  claim @spot == old @spot and @has_crumb() == old @has_crumb()

  is_on_line = senses.total() > faint_scent
  turn = if @feel_way_home(senses.home) is some(felt) {
    felt
  } else if @ticks_of_straying > 0 {
    @veer(0.04)
  } else {
    toward_scent(senses) + @casting() + @homesickness() * senses.home.sin()
  }

  wobble = whim * (if is_on_line { 0.12 } else { 0.18 })
  @heading = (@heading + turn + wobble).floor_mod(tau)
  @take_stock(is_on_line, whim)
}

// An ant has no map. With the same senses, it would turn the same way anywhere on the paper.
pub proof fn steering_ignores_place(ant: Ant, elsewhere: Spot, senses: Senses, whim: F64) {
  claim identical(steered(Ant { ..ant, spot: elsewhere }, senses, whim), Ant {
    ..steered(ant, senses, whim),
    spot: elsewhere,
  })
}

fn steered(take ant: Ant, senses: Senses, whim: F64) -> Ant {
  ant.steer(senses, whim)
  ant
}

// The turn that an ant's bumps call for, or none if it's free to follow the scent.
fn Ant.feel_way_home(edit self, home: F64) -> F64? {
  if @detour is some(detour) {
    @detour = @carry_on(detour, home)
  } else if @has_bumped and @errand != :searching {
    @detour = Detour { deadline: 2 * @ticks_on_errand + spare_ticks_for_detour }
    @is_wary = true

    // It may only have brushed against something. If the way home is clear, one stride ends this.
    return home
  }

  if @detour is some(detour) {
    return if @has_bumped { 0.0 } else { @veer(-detour.lean()) }
  }

  // A line that led it away from home would undo what its detours have gained.
  if @is_wary and home.cos() < 0.0 { home } else { none }
}

// What the last stride has made of the detour, which is none once that's over.
fn Ant.carry_on(edit self, detour: Detour, home: F64) -> Detour? {
  if @ticks_on_errand > detour.deadline {
    @veers_right = not @veers_right
    return none
  }

  if @has_bumped { return Detour { ..detour, strides_since_bump: 0 } }

  strides_behind = detour.strides_behind - home.cos() - allowance_for_curve
  if strides_behind < 0.0 or detour.strides_since_bump >= strides_until_fence_is_gone {
    return none
  }

  Detour { ..detour, strides_behind, strides_since_bump: detour.strides_since_bump + 1 }
}

// How hard the ant turns back toward the fence. Its circle widens, in case it has missed the end.
fn Detour.lean(self) -> F64 { 0.3 / (1.0 + F64(@strides_since_bump) / 40.0) }

fn toward_scent(senses: Senses) -> F64 {
  0.36 * (senses.right - senses.left) / (senses.total() + faint_scent)
}

// An ant that has just run off the end of a line swings half way round, to pick it up again.
fn Ant.casting(self) -> F64 {
  if 0 < @ticks_off_scent <= 12 and not @is_scout { @veer(pi / 12.0) } else { 0.0 }
}

// How hard home pulls. It grows on the way there, so an ant first shaves the bends of a line, and
// leaves it altogether if it goes too far round. This is where shortcuts come from. An ant that's
// searching is pushed gently outward instead.
fn Ant.homesickness(self) -> F64 {
  if @errand == :searching { -0.008 } else { min(0.06 + 0.012 * @seconds_on_errand(), 0.35) }
}

fn Ant.take_stock(edit self, is_on_line: Bool, whim: F64) {
  @ticks_on_errand += 1
  @ticks_off_scent = if is_on_line { 0 } else { @ticks_off_scent + 1 }
  @ticks_of_straying = max(@ticks_of_straying - 1, 0)
  if @errand != :searching { return }

  if @ticks_off_scent > ticks_until_lost or @ticks_on_errand > ticks_until_tired {
    @begin(:giving_up)
  } else if @is_scout and is_on_line and whim > 0.992 {
    @ticks_of_straying = 30
  }
}

// Only an ant that has found food lays scent. It lays most when it faces home, and runs dry if the
// way is long, so that a loop can't keep itself going.
pub fn Ant.scent_to_lay(self, nest: Spot) -> Share {
  if not @has_crumb() { return 0.0 }

  confidence = 0.6 + 0.4 * (@spot.bearing_to(nest) - @heading).cos()
  0.024 * confidence * max(1.0 - @seconds_on_errand() / 30.0, 0.0)
}

// Takes one stride, or turns aside if something is in the way.
pub fn Ant.walk(edit self, fences: Fences) {
  claim fences.allows(old @spot.cell(), @spot.cell())
  claim @errand == old @errand
  claim @has_bumped == (Stride.toward(old @heading, old @pace).take_from(old @spot, fences) is none)

  end = Stride.toward(@heading, @pace).take_from(@spot, fences)
  @has_bumped = end is none
  if end is some(next) { @spot = next } else { @heading += @veer(0.8) }
}

// Wherever it is, and whatever fences there are, a stride tells an ant only whether it bumped.
pub proof fn fences_are_known_by_touch(ant: Ant, elsewhere: Spot, fences: Fences, others: Fences) {
  spec (here, there) = (walked(ant, fences), walked(Ant { ..ant, spot: elsewhere }, others))
  claim if here.has_bumped == there.has_bumped { identical(here, Ant { ..there, spot: here.spot }) }
}

fn walked(take ant: Ant, fences: Fences) -> Ant {
  ant.walk(fences)
  ant
}
