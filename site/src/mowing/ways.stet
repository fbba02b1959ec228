// What it means for a pass to cut a patch. A pass is a drive along a run of spots, its swath is all
// that the deck goes over, and `narrow_gaps` has the patches across gaps that are too narrow for
// it. None of this runs: it's the definition that swath.stet is proved against.
import ../grid/region { Patch, Region, Run }
import ../grid/walks { Steps, are_neighbors }
import ./deck { Width, covers }

pub spec fn is_in_swath(width: Width, pass: Run, patch: Patch) -> Bool {
  any spot: Patch { pass.has(spot) and covers(width, spot, patch) }
}

// Whether a walk of this many steps leads from the pass to `end`, in the swath and off the gaps.
pub spec fn has_way(
  narrow_gaps: Region,
  width: Width,
  pass: Run,
  end: Patch,
  steps: Steps,
) -> Bool {
  decreases steps.count

  if narrow_gaps.has(end) or not is_in_swath(width, pass, end) { return false }
  if steps.count <= 0 { return end == Patch { x: pass.span.from, y: pass.y } }
  any before: Patch {
    are_neighbors(before, end)
      and has_way(narrow_gaps, width, pass, before, Steps { count: steps.count - 1 })
  }
}

// Whether the patch is on the pass's own side of every narrow gap.
pub spec fn is_joined(narrow_gaps: Region, width: Width, pass: Run, end: Patch) -> Bool {
  opaque

  any steps: Steps {
    steps.count >= 0 and has_way(narrow_gaps, width, pass, end, steps)
  }
}

pub spec fn touches(a: Patch, b: Patch) -> Bool { -1 <= a.x - b.x <= 1 and -1 <= a.y - b.y <= 1 }

// The front of a round deck can poke through a gap that's too narrow for it, which doesn't count. A
// pass cuts its own side of a gap, and the patches that touch that, so up to the middle of the
// line.
pub spec fn cuts(narrow_gaps: Region, width: Width, pass: Run, patch: Patch) -> Bool {
  opaque

  claim if result { is_in_swath(width, pass, patch) }

  is_in_swath(width, pass, patch) and any end: Patch {
    touches(patch, end) and is_joined(narrow_gaps, width, pass, end)
  }
}
