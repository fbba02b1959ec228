// The strip under the map, which says who cuts the patch under the pointer, or else what the colors
// mean.
import ../labor/estimate { Estimate }
import ../mowing/mower { Mower }
import ../mowing/reasons { Hindrance, explain }
import ../plan/places { Point }
import ../plan/survey { patch_at }

pub view Readout(estimate: Estimate, mowers: List<Mower>, pointer: Point?) {
  live verdict = if pointer is some(point) {
    explain(estimate.ground, mowers, estimate.choices, estimate.shares, patch_at(point))
  } else {
    none
  }

  <div class="strip">
    for chosen in mowers { <Room mowers={mowers} chosen={chosen.id}/> }
    <ul id="readout" aria-label="Who cuts what" class.verdict={@verdict is not none}>
      if @verdict is some(verdict) {
        <Owner mowers={mowers} owner={verdict.owner} chosen={verdict.chosen}/>
        for at, (mower, hindrance) in verdict.passed_over key at {
          <li class="muted">{reason(mower, hindrance, verdict.chosen)}</li>
        }
      } else {
        for at in 0..mowers.size { <Owner mowers={mowers} owner={at}/> }
        <Owner mowers={mowers} owner={none}/>
      }
    </ul>
  </div>
}

fn reason(mower: Mower, hindrance: Hindrance, chosen: Int?) -> Text {
  choice = if chosen == mower.id { "chosen for this lawn, but " } else { "" }
  "{mower.title()}: {choice}{hindrance.phrase}"
}

// The most that pointing could say where this mower is chosen. It's never seen, but it keeps the
// strip as tall as that needs, so that the map doesn't shift under the pointer as the words change.
view Room(mowers: List<Mower>, chosen: Int) {
  <ul class="room verdict" aria-hidden="true">
    <li data-words="Hand trimming"></li>
    for mower in mowers {
      <li class="muted" data-words={reason(mower, :cut_off, chosen)}></li>
    }
  </ul>
}

view Owner(mowers: List<Mower>, owner: Size?, chosen: Int? = none) {
  if owner is some(at) and mowers.get(at) is some(mower) {
    <li>
      <span class="swatch mower-{at}"></span>"{mower.title()}"
      if chosen == mower.id { ": chosen for this lawn" }
    </li>
  } else {
    <li><span class="swatch by-hand"></span>"Hand trimming"</li>
  }
}
