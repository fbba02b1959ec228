// Small sites for tests, drawn with a character for each 3-inch patch. A dot is level grass, / is a
// 20-degree bank, # is an obstacle, _ is pavement, and T is pavement where mowers are unloaded.
import ../grid/pictures { region_of }
import ../grid/region { Patch }
import ./deck { Width }
import ./ground { Bank, Degrees, Ground }
import ./mower { Mower, Mph }

pub fn yard(picture: [Str]) -> Ground {
  var trailers = List<Patch>()
  for y, line in picture {
    if line.find('T') is some(x) { trailers.push(Patch { x, y }) }
  }

  Ground {
    columns: picture[0].size,
    rows: picture.size,
    grass: region_of(picture, marks: "./"),
    obstacles: region_of(picture),
    banks: [Bank { slope: 20, region: region_of(picture, marks: "/") }],
    trailers,
  }
}

pub fn machine(width: Width, slope_limit: Degrees = 15, speed: Mph = 3.0) -> Mower {
  Mower { id: width, name: "Mower", width, speed, slope_limit }
}
