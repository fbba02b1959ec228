// Who gets the grass on each side of a gap that's too narrow.
import random
import ../grid/flood { flood }
import ../grid/measure { runs_of }
import ../grid/region { Patch, Region }
import ../grid/sweep { sweep }
import ../mowing/deck { Width, footprint }
import ../mowing/reach { room }
import ../plan/item { Kind }
import ../plan/plan { Plan }
import ../plan/shape { Point, Shape }
import ../plan/sketches { box, disc, open_lawn }
import ./estimate { Estimate, estimate }

// A site that's all lawn, 50 feet by 40, with one mower and a trailer at the left.
fn field(width: Width) -> Plan {
  var plan = Plan { name: "", width: 50, depth: 40, mowers: open_lawn().mowers[..1] }
  plan.mowers[0].width = width
  plan.add(:lawn, box(0, 0, 50, 40))
  plan.add(:trailer, disc(5, 20, 48))
  plan
}

// The grass that the mower's deck can be over, and that it isn't given.
fn withheld(plan: Plan, found: Estimate) -> Region {
  spots = flood(room(found.ground, plan.mowers[0]), found.ground.trailers)
  sweep(spots, footprint(plan.mowers[0].width))
    .within(found.ground.grass)
    .without(found.shares.by_mower[0])
}

// The first and last patch of each run. The rest lie between them.
fn ends_of(region: Region) -> List<Patch> {
  runs_of(region).flat_map(run => [run.span.from, run.span.to - 1].map(x => Patch { x, y: run.y }))
}

// A line from the site's top edge to its bottom edge, which it meets at these inches across.
data Divide { top: Int, bottom: Int }

fn Divide.length(self) -> F64 { F64(@bottom - @top).hypot(480.0) }

fn Divide.point(self, inches_along: Int) -> Point {
  part = min(F64(inches_along) / @length(), 1.0)
  Point {
    x: (F64(@top) + part * F64(@bottom - @top)).round().to_int_clamped(0, 600),
    y: (part * 480.0).round().to_int_clamped(0, 480),
  }
}

// How far the middle of a patch is to the right of the line.
fn Divide.inches_past(self, patch: Patch) -> F64 {
  (x, y) = (F64(patch.x * 3 - @top) + 1.5, F64(patch.y * 3) + 1.5)
  (x * 480.0 - y * F64(@bottom - @top)) / @length()
}

// Things of every kind that stops the mower stand along a line at any angle, and each gap between
// them is narrower than the mower, often only just.
test "a mower's grass goes up to a line of narrow gaps, and never past it" (seed: u32) {
  set_time_limit(120s)
  var dice = random.new(seed)
  width: Width = 12 + dice.below(85)
  top = 240 + dice.below(240)
  line = Divide { top, bottom: if dice.chance(0.3) { top } else { 240 + dice.below(240) } }
  kinds: List<Kind> = [:bank, :bed, :building, :pond, :fence, :sign, :tree, :post]
  var plan = field(width), along = 0, radius = 1 + dice.below(20)
  loop {
    length = [0, 1 + dice.below(120)][dice.below(2)]
    corners = Set.of([line.point(along), line.point(along + length)]).keys()
    plan.add(kinds[dice.below(kinds.size)], Shape { corners, radius })
    if F64(along + length) >= line.length() { break }

    // Rounding to whole inches may widen a gap by less than 2.
    gap = [width - 2, dice.below(width - 1)][dice.below(2)]
    next_radius = 1 + dice.below(20)
    along += length + radius + gap + next_radius
    radius = next_radius
  }

  found = estimate(plan)
  expect ends_of(found.shares.by_mower[0]).filter(patch => line.inches_past(patch) > 3.0) == []

  // Near the top and the bottom, the site's edge makes gaps of its own.
  margin = (width + 20) / 3 + 1
  expect ends_of(withheld(plan, found))
      .filter(patch => margin < patch.y < 160 - margin and line.inches_past(patch) < -3.0)
    == []
}
