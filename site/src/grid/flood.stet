// Finds the part of a region that's connected to some starting patches.
import ./region { Patch, Region, Run }
import ./walks { are_neighbors, is_connected, share_span }

// Fills a whole span at a time, and then goes on to those above and below it.
pub fn flood(area: Region, starts: [Patch]) -> Region {
  claim result.rows.size == area.rows.size
  claim every patch: Patch { result.has(patch) == is_connected(area, starts, patch) }

  var reached = Region(area.rows.size)
  var waiting = starts.filter(start => area.has(start))
  prove every start in waiting { is_connected(area, starts, start) } by {
    walks.connects_start(area, starts, start)
  }

  while waiting.pop() is some(next) {
    invariant reached.rows.size == area.rows.size and has_whole_spans(area, reached)
    invariant is_all_connected(area, starts, reached, waiting)
    invariant misses_nothing(area, starts, reached, waiting)

    if reached.has(next) { continue }
    run = run_through(area, next)
    beyond =
      entrances(area, Run { ..run, y: run.y - 1 }) + entrances(area, Run { ..run, y: run.y + 1 })
    prove every patch: Patch {
      if run.has(patch) { is_connected(area, starts, patch) }
    } by {
      walks.connects_along(area, starts, next, patch)
    }

    prove every patch in beyond { is_connected(area, starts, patch) } by {
      walks.connects_neighbor(area, starts, Patch { x: patch.x, y: run.y }, patch)
    }

    reached.add(run)
    waiting.extend(beyond)
  }

  proof walks.holds_all_connected(area, starts, reached)
  reached
}

// The whole of the span that a patch is in.
fn run_through(area: Region, patch: Patch) -> Run {
  proved require area.has(patch)
  claim result.y == patch.y
  claim every other: Patch { result.has(other) == share_span(area, patch, other) }

  span = area.rows[patch.y].spans.first_where(span => span.has(patch.x))
    else panic("the patch is in the area")
  Run { y: patch.y, span }
}

// One patch of `run` for each of the area's spans that it overlaps.
fn entrances(area: Region, run: Run) -> List<Patch> {
  claim every patch in result { area.has(patch) and run.has(patch) }
  claim every patch: Patch {
    if area.has(patch) and run.has(patch) { is_waiting(area, result, patch) }
  }

  var found = List<Patch>()
  row = area.rows.get(run.y) else return found
  for at, span in row.spans {
    invariant every earlier in row.spans[..at] {
      every x: Int {
        if earlier.has(x) and run.span.has(x) {
          any entrance in found { earlier.has(entrance.x) }
        }
      }
    }

    first = max(span.from, run.span.from)
    if first < min(span.to, run.span.to) { found.push(Patch { x: first, y: run.y }) }
  }

  found
}

spec fn is_waiting(area: Region, waiting: [Patch], patch: Patch) -> Bool {
  any entrance in waiting { share_span(area, entrance, patch) }
}

spec fn has_whole_spans(area: Region, reached: Region) -> Bool {
  every a: Patch {
    every b: Patch {
      if reached.has(a) and share_span(area, a, b) { reached.has(b) }
    }
  }
}

spec fn is_all_connected(area: Region, starts: [Patch], reached: Region, waiting: [Patch]) -> Bool {
  (every patch in waiting { is_connected(area, starts, patch) }) and every patch: Patch {
    if reached.has(patch) { is_connected(area, starts, patch) }
  }
}

// Each start, and each neighbor of what's been reached, has been reached too or is waiting.
spec fn misses_nothing(area: Region, starts: [Patch], reached: Region, waiting: [Patch]) -> Bool {
  every patch: Patch {
    is_due = starts.has(patch)
      or any from: Patch { reached.has(from) and are_neighbors(from, patch) }
    if is_due and area.has(patch) { reached.has(patch) or is_waiting(area, waiting, patch) }
  }
}
