// What it means for a pass to cut a patch. A pass is a drive along a run of spots, its swath is all
// that the deck goes over, and `lines` has the patches across gaps that are too narrow for it. None
// of this runs: it's the definition that swath.stet is proved against, and the lemmas about it.
import ../grid/region { Patch, Region, Run }
import ../grid/walks { Steps, are_neighbors }
import ./deck { Width, covers }

pub spec fn is_in_swath(width: Width, pass: Run, patch: Patch) -> Bool {
  any spot: Patch { pass.has(spot) and covers(width, spot, patch) }
}

// Whether a walk of this many steps leads from the pass to `end`, in the swath and off the lines.
spec fn has_way(lines: Region, width: Width, pass: Run, end: Patch, steps: Steps) -> Bool {
  decreases steps.count

  if lines.has(end) or not is_in_swath(width, pass, end) { return false }
  if steps.count <= 0 { return end == Patch { x: pass.span.from, y: pass.y } }
  any before: Patch {
    are_neighbors(before, end)
      and has_way(lines, width, pass, before, Steps { count: steps.count - 1 })
  }
}

spec fn is_joined(lines: Region, width: Width, pass: Run, end: Patch) -> Bool {
  opaque

  any steps: Steps { steps.count >= 0 and has_way(lines, width, pass, end, steps) }
}

pub spec fn touches(a: Patch, b: Patch) -> Bool { -1 <= a.x - b.x <= 1 and -1 <= a.y - b.y <= 1 }

// The front of a round deck can poke through a gap that's too narrow for it, which doesn't count. A
// pass cuts its own side of a gap, and the patches that touch that, so up to the middle of the
// line.
pub spec fn cuts(lines: Region, width: Width, pass: Run, patch: Patch) -> Bool {
  opaque

  claim if result { is_in_swath(width, pass, patch) }

  is_in_swath(width, pass, patch)
    and any end: Patch { touches(patch, end) and is_joined(lines, width, pass, end) }
}

pub spec fn is_below(patch: Patch, other: Patch, rows: Int) -> Bool {
  patch.x == other.x and patch.y == other.y + rows
}

// Whether `open` is the swath less the lines, and `start` the pass's, with rows counted from `top`.
pub spec fn is_frame(
  lines: Region,
  width: Width,
  pass: Run,
  open: Region,
  start: Patch,
  top: Int,
) -> Bool {
  -100 < top < 1 << 60
    and is_below(Patch { x: pass.span.from, y: pass.y }, start, top)
    and every patch: Patch {
      every near: Patch {
        if is_below(patch, near, top) {
          open.has(near) == (is_in_swath(width, pass, patch) and not lines.has(patch))
        }
      }
    }
}

pub proof fn cuts_in_frame(
  lines: Region,
  width: Width,
  pass: Run,
  open: Region,
  start: Patch,
  top: Int,
  patch: Patch,
  near: Patch,
) {
  require is_frame(lines, width, pass, open, start, top) and is_below(patch, near, top)
  require is_in_swath(width, pass, patch) and 0 <= near.y < 100
  claim cuts(lines, width, pass, patch) == any end: Patch {
    walks.is_connected(open, [start], end) and touches(near, end)
  }

  prove every end: Patch {
    if touches(patch, end) and is_joined(lines, width, pass, end) {
      any other: Patch {
        walks.is_connected(open, [start], other) and touches(near, other)
      }
    }
  } by {
    joins_in_frame(lines, width, pass, open, start, top, end, Patch { ..end, y: end.y - top })
  }

  prove every end: Patch {
    if touches(near, end) and walks.is_connected(open, [start], end) {
      cuts(lines, width, pass, patch)
    }
  } by {
    joins_in_frame(lines, width, pass, open, start, top, Patch { ..end, y: end.y + top }, end)
  }
}

proof fn joins_in_frame(
  lines: Region,
  width: Width,
  pass: Run,
  open: Region,
  start: Patch,
  top: Int,
  end: Patch,
  near: Patch,
) {
  require is_frame(lines, width, pass, open, start, top) and is_below(end, near, top)
  claim is_joined(lines, width, pass, end) == walks.is_connected(open, [start], near)

  prove every steps: Steps {
    has_way(lines, width, pass, end, steps) == walks.has_walk(open, [start], near, steps)
  } by {
    ways_are_walks(lines, width, pass, open, start, top, end, near, steps)
  }
}

proof fn ways_are_walks(
  lines: Region,
  width: Width,
  pass: Run,
  open: Region,
  start: Patch,
  top: Int,
  end: Patch,
  near: Patch,
  steps: Steps,
) {
  require is_frame(lines, width, pass, open, start, top) and is_below(end, near, top)
  decreases steps.count
  claim has_way(lines, width, pass, end, steps) == walks.has_walk(open, [start], near, steps)

  if steps.count > 0 and open.has(near) {
    fewer = Steps { count: steps.count - 1 }
    prove every before: Patch {
      if are_neighbors(before, end) {
        has_way(lines, width, pass, before, fewer)
          == walks.has_walk(open, [start], Patch { ..before, y: before.y - top }, fewer)
      }
    } by {
      ways_are_walks(
        lines,
        width,
        pass,
        open,
        start,
        top,
        before,
        Patch { ..before, y: before.y - top },
        fewer,
      )
    }

    prove every before: Patch {
      if are_neighbors(before, near) {
        has_way(lines, width, pass, Patch { ..before, y: before.y + top }, fewer)
          == walks.has_walk(open, [start], before, fewer)
      }
    } by {
      ways_are_walks(
        lines,
        width,
        pass,
        open,
        start,
        top,
        Patch { ..before, y: before.y + top },
        before,
        fewer,
      )
    }
  }
}

// With no line in the swath, there's a way along the pass to each spot, and out to all it covers.
pub proof fn has_straight_way(lines: Region, width: Width, pass: Run, spot: Patch, end: Patch) {
  require every patch: Patch { not (is_in_swath(width, pass, patch) and lines.has(patch)) }
  require pass.has(spot) and covers(width, spot, end)

  spec count = spot.x - pass.span.from + (end.x - spot.x).abs() + (end.y - spot.y).abs()

  decreases count

  claim has_way(lines, width, pass, end, Steps { count })

  if end != spot {
    nearer = if end.y != spot.y {
      Patch { ..end, y: if end.y < spot.y { end.y + 1 } else { end.y - 1 } }
    } else {
      Patch { ..end, x: if end.x < spot.x { end.x + 1 } else { end.x - 1 } }
    }

    deck.has_no_hollow(width, spot, end, nearer)
    has_straight_way(lines, width, pass, spot, nearer)
  } else if spot.x > pass.span.from {
    back = Patch { ..spot, x: spot.x - 1 }
    has_straight_way(lines, width, pass, back, back)
  }
}

// A pass that's outside a yard cuts only its rim, if the swath comes in nowhere but across a line.
pub proof fn cuts_only_the_rim(lines: Region, width: Width, pass: Run, yard: Region, patch: Patch) {
  require is_shut_out(lines, width, pass, yard) and cuts(lines, width, pass, patch)
  claim any outside: Patch {
    not yard.has(outside) and (patch.x - outside.x).abs() <= 1 and (patch.y - outside.y).abs() <= 1
  }

  prove every end: Patch {
    every steps: Steps {
      not (has_way(lines, width, pass, end, steps) and yard.has(end))
    }
  } by {
    way_stays_outside(lines, width, pass, yard, end, steps)
  }
}

pub spec fn is_shut_out(lines: Region, width: Width, pass: Run, yard: Region) -> Bool {
  not yard.has(Patch { x: pass.span.from, y: pass.y }) and every a: Patch {
    every b: Patch {
      if walks.leads_into(yard, a, b)
          and is_in_swath(width, pass, a)
          and is_in_swath(width, pass, b) {
        lines.has(a) or lines.has(b)
      }
    }
  }
}

proof fn way_stays_outside(
  lines: Region,
  width: Width,
  pass: Run,
  yard: Region,
  end: Patch,
  steps: Steps,
) {
  require is_shut_out(lines, width, pass, yard)
  decreases steps.count
  claim not (has_way(lines, width, pass, end, steps) and yard.has(end))

  if steps.count > 0 {
    fewer = Steps { count: steps.count - 1 }
    prove every before: Patch {
      not (has_way(lines, width, pass, before, fewer) and yard.has(before))
    } by {
      way_stays_outside(lines, width, pass, yard, before, fewer)
    }
  }
}
