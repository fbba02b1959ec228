// The list of mowers.
import icons { Icon }
import widgets/toasts
import ../mowing/deck { Width }
import ../mowing/ground { Degrees }
import ../mowing/mower { Mower, Mph, Tenths }
import ../mowing/reasons { can_unload }
import ../plan/plan { most_mowers }
import ../state/document

pub view Mowers() {
  if document.plan.mowers.is_empty() {
    <p class="note">"With no mowers, all the grass is cut by hand."</p>
  }
  for at, machine in document.plan.mowers { <MowerFields machine={machine} at={at}/> }
  <div class="row">
    <button
      disabled={document.plan.mowers.size >= most_mowers}
      on.click={document.change(it => it.add_mower())}
    >
      <Icon name={icons.plus}/>"Add a mower"
    </button>
  </div>
}

view MowerFields(machine: Mower, at: Int) {
  fn change(make_change: fn(edit Mower)) { document.change(it => make_change(edit it.mowers[at])) }

  fn refuse(wanted: Str) { toasts.show("{machine.name}: Enter {wanted}.", kind: :error) }

  fn set_width(typed: Str) {
    width = width_of(typed) else return refuse("a width in whole inches, from 12 to 192")
    change(it => it.width = width)
  }

  fn set_speed(typed: Str) {
    speed = speed_of(typed) else return refuse("a speed from 0.5 to 20 mph, to a tenth at most")
    change(it => it.speed = speed)
  }

  fn set_slope_limit(typed: Str) {
    limit = slope_of(typed) else return refuse("a slope limit in whole degrees, from 0 to 60")
    change(it => it.slope_limit = limit)
  }

  <div class="machine stack mower-{at}" role="group" aria-label={machine.name}>
    <div class="row">
      <input
        aria-label="Name of {machine.name}"
        maxlength="24"
        value={machine.name}
        on.change={if not value.is_blank() { change(it => it.name = value.trim()) }}
      />
      <button
        class="ghost icon"
        aria-label="Remove {machine.name}"
        on.click={document.change(it => it.remove_mower(machine.id))}
      >
        <Icon name={icons.trash}/>
      </button>
    </div>
    <div class="fields">
      <label>
        "Width (in)"
        <input
          name="width"
          inputmode="numeric"
          value="{machine.width}"
          on.change={set_width(value)}
        />
      </label>
      <label>
        "Speed (mph)"
        <input
          name="speed"
          inputmode="decimal"
          value="{machine.speed}"
          on.change={set_speed(value)}
        />
      </label>
      <label>
        "Slope limit (°)"
        <input
          name="slope"
          inputmode="numeric"
          value="{machine.slope_limit}"
          on.change={set_slope_limit(value)}
        />
      </label>
    </div>
  </div>
}

fn width_of(typed: Str) -> Width? { Width.of(try typed.trim().to_int()) }

fn slope_of(typed: Str) -> Degrees? { Degrees.of(try typed.trim().to_int()) }

// Some phones' keypads have a decimal comma, and no point.
fn speed_of(typed: Str) -> Mph? { Mph.of(try Tenths.read(typed.trim().replace(",", "."))) }

// A mower that can't start cuts nothing, which would be a puzzle without this.
pub view Stranded() {
  live stranded =
    document.plan.mowers.filter(machine => not can_unload(document.estimate.ground, machine))

  if document.estimate.ground.trailers.is_empty() {
    <p class="alert warning" role="status">
      "The mowers have nowhere to start. Place a trailer on the map."
    </p>
  } else if not @stranded.is_empty() {
    <p class="alert warning" role="status">
      "There's no room to unload {@stranded.map(machine => machine.name).join(" or ")}. Move the trailer to open, level ground."
    </p>
  }
}
