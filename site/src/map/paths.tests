import ../grid/pictures { region_of }
import ../grid/region { Patch }

expect fill(region_of(["##.#", "##..", "#..."])) == "M0 0H6V6H0ZM9 0H12V3H9ZM0 6H3V9H0Z"
expect fill(region_of(["..."])) == ""

// Each patch of each rectangle in a path.
fn patches_in(path: Str) -> List<Patch> {
  var patches = List<Patch>()
  for piece in path.split('Z') {
    if piece.is_empty() { continue }
    spaced = piece.replace("M", " ").replace("H", " ").replace("V", " ")
    [left, top, right, bottom, back] =
      spaced.words().list().filter_map(word => word.to_int()) else panic("a piece is a rectangle")
    expect back == left
    for y in top..bottom by 3 {
      for x in left..right by 3 { patches.push(Patch { x: x / 3, y: y / 3 }) }
    }
  }

  patches
}

test "a path paints each patch of its region once, and no other" (marks: [[Bool; 4]; 6]) {
  lines = marks.map(row => row.map(is_in => if is_in { "#" } else { "." }).join(""))
  painted = patches_in(fill(region_of(lines.map(line => line[..]))))
  for y, row in marks {
    for x, is_in in row {
      expect painted.count(it => it == Patch { x, y }) == if is_in { 1 } else { 0 }
    }
  }

  expect painted.size == marks.sum(row => row.count(is_in => is_in))
}
