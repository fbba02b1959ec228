// The things that can be drawn on a plan.
import ../mowing/ground { Degrees }
import ./places { Inches }
import ./shape { Shape }

// An upright thing is trimmed round, and a bed is edged. Mowers stay off both.
pub type Role = grass | pavement | bed | upright | start

// How a thing is drawn: by its corners, from end to end, or with one click.
pub type Form = area | line | spot

pub table Kind | label: Str | role: Role | form: Form | usual_radius: Inches {
  lawn         | "Lawn"     | :grass     | :area      | 0
  bank         | "Bank"     | :grass     | :area      | 0
  paving       | "Paving"   | :pavement  | :area      | 0
  bed          | "Bed"      | :bed       | :area      | 0
  building     | "Building" | :upright   | :area      | 0
  pond         | "Pond"     | :upright   | :area      | 0
  fence        | "Fence"    | :upright   | :line      | 3
  sign         | "Sign"     | :upright   | :spot      | 6
  tree         | "Tree"     | :upright   | :spot      | 9
  post         | "Post"     | :upright   | :spot      | 3
  trailer      | "Trailer"  | :start     | :spot      | 48
}

pub fn Kind.is_obstacle(self) -> Bool { @role is :bed | :upright }

pub fn Kind.is_surface(self) -> Bool { @role is :grass | :pavement }

// Only a bank's slope counts. `cut_with` is the id of the mower that's chosen for a lawn or a bank,
// or none for Widest.
pub data Item {
  key id: Int,
  kind: Kind,
  name: Text,
  shape: Shape,
  slope: Degrees = 0,
  cut_with: Int? = none,
}
