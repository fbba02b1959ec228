// The gap between two obstacles, and which mowers fit through it.
import ../editing/entries
import ../editing/spacing { moving_end }
import ../plan/clearance { clearance, fit, inches_in_doubt }
import ../plan/item { Item }
import ../state/document
import ./fields { LengthField, accepted }

pub view Gap(first: Item, second: Item) {
  live found = clearance(first.shape, second.shape)

  if @found is some(gap) {
    <p id="gap">
      "The gap between {first.name} and {second.name} is "
      <b>{gap.inches().with_noun("inch", "inches")}</b> "."
    </p>
    <Fits inches={gap.inches()}/>
    <div class="setting">
      <LengthField
        label="Gap (in)"
        text="{gap.inches()}"
        key="{first.id} {second.id}"
        aria-describedby="mover"
        on.enter={set_gap(first.id, second.id, value)}
      />
      <p id="mover" class="note">
        "Typing a gap moves {if moving_end(second, gap) is none { "" } else { "the near end of " }}{second.name}."
      </p>
    </div>
  } else {
    <p id="gap">"{first.name} and {second.name} touch."</p>
  }
}

fn set_gap(first_id: Int, second_id: Int, typed: Str) {
  next = accepted("Gap", () => entries.gap(typed, document.plan, first_id, second_id)) else return
  document.commit(next)
}

view Fits(inches: Int) {
  <ul id="fits" aria-label="Which mowers fit">
    for at, mower in document.plan.mowers {
      verdict = fit(mower.width, inches)
      <li>
        <span class="swatch mower-{at}"></span>"{mower.title()}: "
        <b class={verdict.name}>"{verdict.label}"</b>
      </li>
    }
  </ul>
  if document.plan.mowers.any(mower => fit(mower.width, inches) is :tight) {
    <p class="note">
      "A tight mower has under {inches_in_doubt} inches to spare, and the map may keep it out."
    </p>
  }
}
