// The strip under the map, which says who cuts the patch under the pointer, or else what the colors
// mean.
import ../labor/estimate { Estimate }
import ../mowing/mower { Mower }
import ../mowing/reasons { explain }
import ../plan/shape { Point }
import ../plan/survey { patch_at }

pub view Readout(estimate: Estimate, mowers: List<Mower>, pointer: Point?) {
  live verdict = if pointer is some(point) {
    explain(estimate.ground, mowers, estimate.choices, estimate.shares, patch_at(point))
  } else {
    none
  }

  <ul id="readout" aria-label="Who cuts what">
    if @verdict is some(verdict) {
      <Owner mowers={mowers} owner={verdict.owner} chosen={verdict.chosen}/>
      for at, (mower, hindrance) in verdict.passed_over key at {
        <li class="muted">
          "{mower.title()}: "
          if verdict.chosen == mower.id { "chosen for this lawn, but " }
          "{hindrance.phrase}"
        </li>
      }
    } else {
      for at in 0..mowers.size { <Owner mowers={mowers} owner={at}/> }
      <Owner mowers={mowers} owner={none}/>
    }
  </ul>
}

view Owner(mowers: List<Mower>, owner: Size?, chosen: Int? = none) {
  if owner is some(at) and mowers.get(at) is some(mower) {
    <li>
      <span class="swatch mower-{at}"></span>"{mower.title()}"
      if chosen == mower.id { ": chosen for this lawn" }
    </li>
  } else {
    <li><span class="swatch by-hand"></span>"Hand trimming"</li>
  }
}
