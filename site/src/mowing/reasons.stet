// Why a patch went to the mower that it did, or to none.
import ../grid/region { Patch, Run }
import ../grid/row { Span }
import ../grid/sweep { paints }
import ./choices { Choice, chosen_at }
import ./deck { covers, footprint }
import ./ground { Ground }
import ./mower { Mower }
import ./reach { fits }
import ./shares { Shares, picks_before }

pub table Hindrance | phrase: Str {
  too_steep         | "too steep"
  too_tight         | "no room"
  cut_off           | "no way in"
}

// `owner` is a position in the list of mowers, or none for hand trimming. `passed_over` has each
// mower that would have had the patch first, and `chosen` is the id of any that was chosen for it.
pub data Verdict { owner: Size?, chosen: Int?, passed_over: List<(Mower, Hindrance)> }

// Gives none if the patch isn't grass.
pub fn explain(
  ground: Ground,
  mowers: [Mower],
  choices: [Choice],
  shared: Shares,
  patch: Patch,
) -> Verdict? {
  claim (result is none) == not ground.grass.has(patch)
  claim if result is some(verdict) {
    match verdict.owner {
      some(at) => at < shared.by_mower.size and shared.by_mower[at].has(patch)
      none => not shared.by_mower.any(share => share.has(patch))
    }
  }

  claim if result is some(verdict) { verdict.chosen == chosen_at(choices, patch) }
  claim if result is some(verdict) {
    every (mower, reason) in verdict.passed_over { reason == reason_for(ground, mower, patch) }
  }

  if not ground.grass.has(patch) { return none }
  owner = shared.by_mower.find_where(share => share.has(patch))
  chosen = chosen_at(choices, patch)
  var passed_over = List<(Mower, Hindrance)>()
  for at, mower in mowers {
    if owner is some(first) and not picks_before(mowers, chosen, at, first) { continue }
    passed_over.push((mower, hindrance(ground, mower, patch)))
  }

  Verdict { owner, chosen, passed_over }
}

// What keeps a mower from a patch that it can't cut.
spec fn reason_for(ground: Ground, mower: Mower, patch: Patch) -> Hindrance {
  if ground.is_too_steep(patch, mower.slope_limit) { return :too_steep }
  would_fit = any spot: Patch {
    covers(mower.width, spot, patch) and fits(ground, mower, spot)
  }

  if would_fit { :cut_off } else { :too_tight }
}

fn hindrance(ground: Ground, mower: Mower, patch: Patch) -> Hindrance {
  claim result == reason_for(ground, mower, patch)

  if ground.is_too_steep(patch, mower.slope_limit) { return :too_steep }
  strokes = footprint(mower.width)
  for at, stroke in strokes {
    invariant every spot: Patch {
      every done in strokes[..at] {
        not (paints(done, spot, patch) and fits(ground, mower, spot))
      }
    }

    for x in stroke.span.from..stroke.span.to {
      invariant every spot: Patch {
        not (paints(stroke, spot, patch) and patch.x - spot.x < x and fits(ground, mower, spot))
      }

      if has_room(ground, mower, strokes, Patch { x: patch.x - x, y: patch.y - stroke.y }) {
        return :cut_off
      }
    }
  }

  :too_tight
}

pub fn can_unload(ground: Ground, mower: Mower) -> Bool {
  claim result == any spot in ground.trailers { fits(ground, mower, spot) }

  strokes = footprint(mower.width)
  ground.trailers.any(spot => has_room(ground, mower, strokes, spot))
}

// This asks about one spot, which is much quicker than finding all of a mower's room.
fn has_room(ground: Ground, mower: Mower, strokes: [Run], spot: Patch) -> Bool {
  proved require every stroke in strokes { stroke.span.from < stroke.span.to }
  claim result == every stroke in strokes {
    every patch: Patch {
      if paints(stroke, spot, patch) { ground.is_passable(patch, mower.slope_limit) }
    }
  }

  strokes.all(stroke => {
    span = Span { from: spot.x + stroke.span.from, to: spot.x + stroke.span.to }
    is_clear(ground, mower, Run { y: spot.y + stroke.y, span })
  })
}

fn is_clear(ground: Ground, mower: Mower, run: Run) -> Bool {
  proved require run.span.from < run.span.to
  claim result == every patch: Patch {
    if run.has(patch) { ground.is_passable(patch, mower.slope_limit) }
  }

  spec first = Patch { x: run.span.from, y: run.y }
  spec last = Patch { x: run.span.to - 1, y: run.y }
  prove run.has(first) and run.has(last)
  prove if ground.is_passable(first, mower.slope_limit)
      and ground.is_passable(last, mower.slope_limit) {
    0 <= run.y < ground.rows and run.span.from >= 0 and run.span.to <= ground.columns
  }

  0 <= run.y < ground.rows
    and run.span.from >= 0
    and run.span.to <= ground.columns
    and not ground.obstacles.meets(run)
    and ground.banks.all(bank => bank.slope <= mower.slope_limit or not bank.region.meets(run))
}
