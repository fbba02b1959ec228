// Measurements of a region, other than its area.
import ./region { Region, Run }
import ./row { Span }

// The length of the border between some runs and a region that's outside them, in patch sides.
pub fn border(runs: [Run], region: Region) -> Int {
  runs.sum(run => {
    wider = Span { from: run.span.from - 1, to: run.span.to + 1 }
    overlap(region, run.y - 1, run.span)
      + overlap(region, run.y, wider)
      + overlap(region, run.y + 1, run.span)
  })
}

fn overlap(region: Region, y: Int, span: Span) -> Int {
  row = region.rows.get(y) else return 0
  row.spans.sum(other => max(0, min(span.to, other.to) - max(span.from, other.from)))
}

// The number of patches in each of a region's separate pieces. Each span begins as a piece of its
// own, and takes over the pieces that it touches in the row above.
pub fn piece_sizes(region: Region) -> List<Int> {
  var sizes = List<Int>(), taken_over_by = List<Size>()
  for y, row in region.rows {
    above = if y > 0 { region.rows[y - 1].spans[..] } else { [] }
    first_above = sizes.size - above.size
    for span in row.spans {
      piece = sizes.size
      sizes.push(span.to - span.from)
      taken_over_by.push(piece)
      for at, other in above {
        if other.to <= span.from or span.to <= other.from { continue }
        touched = final_owner(edit taken_over_by, first_above + at)
        if touched == piece { continue }
        taken_over_by[touched] = piece
        sizes[piece] += sizes[touched]
        sizes[touched] = 0
      }
    }
  }

  sizes.filter(size => size > 0)
}

// It shortens the chain as it follows it, which keeps later calls quick.
fn final_owner(edit taken_over_by: List<Size>, piece: Size) -> Size {
  var at = piece
  while taken_over_by[at] != at {
    taken_over_by[at] = taken_over_by[taken_over_by[at]]
    at = taken_over_by[at]
  }

  at
}
