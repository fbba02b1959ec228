// The gap between two obstacles, and which mowers fit through it.
import ../plan/clearance { clearance, fit, inches_in_doubt }
import ../plan/item { Item }
import ../state/document

pub view Gap(first: Item, second: Item) {
  live found = clearance(first.shape, second.shape)

  if @found is some(gap) {
    <p id="gap">
      "The gap between {first.name} and {second.name} is "
      <b>{gap.inches().with_noun("inch", "inches")}</b> "."
    </p>
    <Fits inches={gap.inches()}/>
  } else {
    <p id="gap">"{first.name} and {second.name} touch."</p>
  }
}

view Fits(inches: Int) {
  <ul id="fits" aria-label="Which mowers fit">
    for at, mower in document.plan.mowers {
      verdict = fit(mower.width, inches)
      <li>
        <span class="swatch mower-{at}"></span>"{mower.title()}: "
        <b class={verdict.name}>"{verdict.label}"</b>
      </li>
    }
  </ul>
  if document.plan.mowers.any(mower => fit(mower.width, inches) is :tight) {
    <p class="note">
      "A tight mower has under {inches_in_doubt} inches to spare, and the map may keep it out."
    </p>
  }
}
