// The list of mowers.
import icons { Icon }
import ../editing/entries
import ../mowing/mower { Mower }
import ../mowing/reasons { can_unload }
import ../plan/plan { most_mowers }
import ../state/document
import ./fields { NumberField, accepted }

pub view Mowers() {
  if document.plan.mowers.is_empty() {
    <p class="note">"With no mowers, all the grass is cut by hand."</p>
  }
  for at, machine in document.plan.mowers { <MowerFields machine={machine} at={at}/> }
  <div class="row">
    <button
      disabled={document.plan.mowers.size >= most_mowers}
      on.click={document.change(it => it.add_mower())}
    >
      <Icon name={icons.plus}/>"Add a mower"
    </button>
  </div>
}

view MowerFields(machine: Mower, at: Int) {
  fn change(make_change: fn(edit Mower)) { document.change(it => make_change(edit it.mowers[at])) }

  fn set_width(typed: Str) {
    width = accepted(machine.name, () => entries.mower_width(typed)) else return
    change(it => it.width = width)
  }

  fn set_speed(typed: Str) {
    speed = accepted(machine.name, () => entries.mower_speed(typed)) else return
    change(it => it.speed = speed)
  }

  fn set_slope_limit(typed: Str) {
    limit = accepted(machine.name, () => entries.mower_slope_limit(typed)) else return
    change(it => it.slope_limit = limit)
  }

  <div class="machine stack mower-{at}" role="group" aria-label={machine.name}>
    <div class="row">
      <input
        aria-label="Name of {machine.name}"
        maxlength="24"
        value={machine.name}
        on.change={if not value.is_blank() { change(it => it.name = value.trim()) }}
      />
      <button
        class="ghost icon"
        aria-label="Remove {machine.name}"
        on.click={document.change(it => it.remove_mower(machine.id))}
      >
        <Icon name={icons.trash}/>
      </button>
    </div>
    <div class="fields">
      <NumberField
        label="Width (in)"
        name="width"
        text="{machine.width}"
        on.enter={set_width(value)}
      />
      <NumberField
        label="Speed (mph)"
        name="speed"
        inputmode="decimal"
        text="{machine.speed}"
        on.enter={set_speed(value)}
      />
      <NumberField
        label="Slope limit (°)"
        name="slope"
        text="{machine.slope_limit}"
        on.enter={set_slope_limit(value)}
      />
    </div>
  </div>
}

// A mower that can't start cuts nothing, which would be a puzzle without this.
pub view Stranded() {
  live stranded =
    document.plan.mowers.filter(machine => not can_unload(document.estimate.ground, machine))

  if document.estimate.ground.trailers.is_empty() {
    <p class="alert warning" role="status">
      "The mowers have nowhere to start. Place a trailer on the map."
    </p>
  } else if not @stranded.is_empty() {
    <p class="alert warning" role="status">
      "There's no room to unload {@stranded.map(machine => machine.name).join(" or ")}. Move the trailer to open, level ground."
    </p>
  }
}
