// Which mower has been chosen for each patch.
import ../grid/region { Patch, Region, Run }

// A lawn or a bank, with the id of its mower, or none for Widest. In a list, later ones are on top.
pub data Choice { cut_with: Int?, runs: List<Run> }

pub fn Choice.has(self, patch: Patch) -> Bool { @runs.any(run => run.has(patch)) }

// The one on top decides, even if it says Widest.
pub fn chosen_at(choices: [Choice], patch: Patch) -> Int? {
  (try choices.last_where(choice => choice.has(patch))).cut_with
}

// The part of the grass that the mower with this id is chosen for.
pub fn chosen_for(choices: [Choice], id: Int, grass: Region) -> Region {
  claim every patch: Patch {
    result.has(patch) == (grass.has(patch) and chosen_at(choices, patch) == id)
  }

  // Most mowers are chosen for nothing, and a region with no rows costs nothing to work with.
  if not choices.any(choice => choice.cut_with == id) { return Region(0) }
  var chosen = Region(grass.rows.size)
  for at, choice in choices {
    invariant every patch: Patch {
      if grass.has(patch) { chosen.has(patch) == (chosen_at(choices[..at], patch) == id) }
    }

    if choice.cut_with == id { chosen.add_all(choice.runs) } else { chosen.remove_all(choice.runs) }
  }

  chosen.within(grass)
}
