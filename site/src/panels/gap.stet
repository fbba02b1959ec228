// The gap between two obstacles, and which mowers fit through it.
import widgets/toasts
import ../editing/lengths
import ../editing/measures { range_round }
import ../editing/spacing { moving_end, with_gap }
import ../plan/clearance { clearance, fit, inches_in_doubt }
import ../plan/item { Item }
import ../state/document
import ./fields { LengthField }

pub view Gap(first: Item, second: Item) {
  live found = clearance(first.shape, second.shape)

  if @found is some(gap) {
    <p id="gap">
      "The gap between {first.name} and {second.name} is "
      <b>{gap.inches().with_noun("inch", "inches")}</b> "."
    </p>
    <Fits inches={gap.inches()}/>
    <div class="setting">
      <LengthField
        label="Gap (in)"
        text="{gap.inches()}"
        key="{first.id} {second.id}"
        aria-describedby="mover"
        on.enter={set_gap(first.id, second.id, value)}
      />
      <p id="mover" class="note">
        "Typing a gap moves {if moving_end(second, gap) is none { "" } else { "the near end of " }}{second.name}."
      </p>
    </div>
  } else {
    <p id="gap">"{first.name} and {second.name} touch."</p>
  }
}

fn set_gap(first_id: Int, second_id: Int, typed: Str) {
  plan = document.plan
  (first, second) = (plan.item(first_id) else return, plan.item(second_id) else return)
  now = (clearance(first.shape, second.shape) else return).inches()
  entry = lengths.from_text(typed, :inch)
  if entry is some(inches) and with_gap(plan, first_id, second_id, inches) is some(next) {
    return document.commit(next)
  }

  (least, most) =
    range_round(now, inches => with_gap(plan, first_id, second_id, inches) is not none)
  advice = if entry is none {
    "written like 63, 5 ft 3 in or 5.25 ft"
  } else {
    "which is as far as {second.name} can go on the site"
  }

  if most == 0 {
    return toasts.show("Gap: {second.name} has no room to move.", kind: :error)
  }

  toasts.show("Gap: Enter from {max(least, 1)} to {most} inches, {advice}.", kind: :error)
}

view Fits(inches: Int) {
  <ul id="fits" aria-label="Which mowers fit">
    for at, mower in document.plan.mowers {
      verdict = fit(mower.width, inches)
      <li>
        <span class="swatch mower-{at}"></span>"{mower.title()}: "
        <b class={verdict.name}>"{verdict.label}"</b>
      </li>
    }
  </ul>
  if document.plan.mowers.any(mower => fit(mower.width, inches) is :tight) {
    <p class="note">
      "A tight mower has under {inches_in_doubt} inches to spare, and the map may keep it out."
    </p>
  }
}
