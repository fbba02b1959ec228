// What it means for a patch to be connected to a starting point. None of this runs: it's the
// definition that flood.stet is proved against, and the lemmas that the proof uses.
import ./region { Patch, Region }

// A count of steps that has no upper limit, as an Int has.
pub spec data Steps { count: Int }

// Patches that only meet at a corner aren't neighbors.
pub spec fn are_neighbors(a: Patch, b: Patch) -> Bool {
  (a.y == b.y and (a.x == b.x + 1 or b.x == a.x + 1))
    or (a.x == b.x and (a.y == b.y + 1 or b.y == a.y + 1))
}

// Whether a walk of this many steps, all inside `area`, leads from one of `starts` to `end`.
pub spec fn has_walk(area: Region, starts: [Patch], end: Patch, steps: Steps) -> Bool {
  decreases steps.count

  if steps.count <= 0 { return area.has(end) and starts.has(end) }
  area.has(end) and any before: Patch {
    are_neighbors(before, end) and has_walk(area, starts, before, Steps { count: steps.count - 1 })
  }
}

pub spec fn is_connected(area: Region, starts: [Patch], end: Patch) -> Bool {
  opaque

  claim if result { area.has(end) }

  any steps: Steps { steps.count >= 0 and has_walk(area, starts, end, steps) }
}

pub spec fn share_span(area: Region, a: Patch, b: Patch) -> Bool {
  a.y == b.y
    and 0 <= a.y < area.rows.size
    and any span in area.rows[a.y].spans { span.has(a.x) and span.has(b.x) }
}

pub spec fn leads_into(yard: Region, from: Patch, to: Patch) -> Bool {
  are_neighbors(from, to) and not yard.has(from) and yard.has(to)
}

pub spec fn has_no_entrance(area: Region, yard: Region) -> Bool {
  every a: Patch {
    every b: Patch { not (area.has(a) and area.has(b) and leads_into(yard, a, b)) }
  }
}

// Whether every step from `inside` that stays in the area also stays inside.
pub spec fn has_no_exit(area: Region, inside: Region) -> Bool {
  every a: Patch {
    every b: Patch {
      if inside.has(a) and area.has(b) and are_neighbors(a, b) { inside.has(b) }
    }
  }
}

pub proof fn connects_start(area: Region, starts: [Patch], start: Patch) {
  require area.has(start) and starts.has(start)
  claim is_connected(area, starts, start)
}

pub proof fn connects_neighbor(area: Region, starts: [Patch], from: Patch, to: Patch) {
  require is_connected(area, starts, from) and area.has(to) and are_neighbors(from, to)
  claim is_connected(area, starts, to)

  prove every steps: Steps {
    if steps.count >= 0 and has_walk(area, starts, from, steps) {
      has_walk(area, starts, to, Steps { count: steps.count + 1 })
    }
  }
}

pub proof fn connects_along(area: Region, starts: [Patch], from: Patch, to: Patch) {
  require is_connected(area, starts, from) and share_span(area, from, to)
  decreases (to.x - from.x).abs()
  claim is_connected(area, starts, to)

  if to.x != from.x {
    before = Patch { x: if to.x > from.x { to.x - 1 } else { to.x + 1 }, y: to.y }
    connects_along(area, starts, from, before)
    connects_neighbor(area, starts, before, to)
  }
}

// A region that has the starts, and no exit, has all that's connected to them.
pub proof fn holds_all_connected(area: Region, starts: [Patch], inside: Region) {
  require every start in starts { inside.has(start) or not area.has(start) }
  require has_no_exit(area, inside)
  claim every patch: Patch {
    if is_connected(area, starts, patch) { inside.has(patch) }
  }

  prove every patch: Patch {
    every steps: Steps {
      if has_walk(area, starts, patch, steps) { inside.has(patch) }
    }
  } by {
    walk_stays_inside(area, starts, inside, patch, steps)
  }
}

proof fn walk_stays_inside(
  area: Region,
  starts: [Patch],
  inside: Region,
  end: Patch,
  steps: Steps,
) {
  require every start in starts { inside.has(start) or not area.has(start) }
  require has_no_exit(area, inside)
  decreases steps.count
  claim if has_walk(area, starts, end, steps) { inside.has(end) }

  if steps.count > 0 {
    fewer = Steps { count: steps.count - 1 }
    prove every before: Patch {
      if has_walk(area, starts, before, fewer) { inside.has(before) }
    } by {
      walk_stays_inside(area, starts, inside, before, fewer)
    }
  }
}

// No walk gets into a yard that has no start in it, and no entrance.
pub proof fn stays_outside(area: Region, starts: [Patch], yard: Region, end: Patch) {
  require every start in starts { not (yard.has(start) and area.has(start)) }
  require has_no_entrance(area, yard)
  claim not (is_connected(area, starts, end) and yard.has(end))

  prove every steps: Steps { not (has_walk(area, starts, end, steps) and yard.has(end)) } by {
    walk_stays_outside(area, starts, yard, end, steps)
  }
}

proof fn walk_stays_outside(area: Region, starts: [Patch], yard: Region, end: Patch, steps: Steps) {
  require every start in starts { not (yard.has(start) and area.has(start)) }
  require has_no_entrance(area, yard)
  decreases steps.count
  claim not (has_walk(area, starts, end, steps) and yard.has(end))

  if steps.count > 0 {
    fewer = Steps { count: steps.count - 1 }
    prove every before: Patch {
      not (has_walk(area, starts, before, fewer) and yard.has(before))
    } by {
      walk_stays_outside(area, starts, yard, before, fewer)
    }
  }
}

// Walks depend only on which patches an area and its starts have.
pub proof fn connects_alike(area: Region, starts: [Patch], other: Region, other_starts: [Patch]) {
  require every patch: Patch { area.has(patch) == other.has(patch) }
  require every patch: Patch { starts.has(patch) == other_starts.has(patch) }
  claim every end: Patch {
    is_connected(area, starts, end) == is_connected(other, other_starts, end)
  }

  prove every end: Patch {
    every steps: Steps {
      has_walk(area, starts, end, steps) == has_walk(other, other_starts, end, steps)
    }
  } by {
    walks_alike(area, starts, other, other_starts, end, steps)
  }
}

proof fn walks_alike(
  area: Region,
  starts: [Patch],
  other: Region,
  other_starts: [Patch],
  end: Patch,
  steps: Steps,
) {
  require every patch: Patch { area.has(patch) == other.has(patch) }
  require every patch: Patch { starts.has(patch) == other_starts.has(patch) }
  decreases steps.count
  claim has_walk(area, starts, end, steps) == has_walk(other, other_starts, end, steps)

  if steps.count > 0 {
    fewer = Steps { count: steps.count - 1 }
    prove every before: Patch {
      has_walk(area, starts, before, fewer) == has_walk(other, other_starts, before, fewer)
    } by {
      walks_alike(area, starts, other, other_starts, before, fewer)
    }
  }
}
