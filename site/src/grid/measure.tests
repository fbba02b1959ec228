import ./flood { flood }
import ./pictures { region_of }
import ./region { Patch }

test "a border counts each side that the two share" {
  picture = ["....", ".##_", ".#.."]
  expect border(region_of(picture).runs(), region_of(picture, marks: ".")) == 6
}

test "the pieces are those that floods find" (patches: [[Bool; 7]; 6]) {
  lines = patches.map(row => row.map(is_in => if is_in { "#" } else { "." }).join(""))
  whole = region_of(lines.map(line => line[..]))
  var left = copy whole, sizes = List<Int>()
  while left.runs().first() is some(run) {
    piece = flood(left, [Patch { x: run.span.from, y: run.y }])
    sizes.push(piece.count())
    left = left.without(piece)
  }

  expect piece_sizes(whole).sorted() == sizes.sorted()
}
