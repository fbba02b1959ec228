// The site's size, and the rates that turn work into time.
import widgets/toasts
import ../editing/lengths
import ../plan/plan { Plan, Rates, Side }
import ../state/document

fn resize(resized: Plan) {
  if resized.holds_its_items() { return document.commit(resized) }
  toasts.show("That would leave something off the site. Move it first.", kind: :warning)
}

fn side_of(typed: Str) -> Side? {
  inches = try lengths.from_text(typed, :foot)
  if inches % 12 == 0 { Side.of(inches / 12) } else { none }
}

fn refuse(label: Str) {
  toasts.show("{label}: Enter whole feet, from 20 to 1,000.", kind: :error)
}

fn rename(name: Str) {
  if not name.is_blank() { document.change(it => it.name = name.trim()) }
}

fn set(make_change: fn(edit Rates)) { document.change(it => make_change(edit it.rates)) }

pub view Settings() {
  live site = document.plan
  live rates = document.plan.rates

  <label>"Site name" <input maxlength="60" value={@site.name} on.change={rename(value)}/></label>
  <div class="fields">
    <label>
      "Across (ft)"
      <input
        inputmode="numeric"
        value="{@site.width}"
        on.change={resize(Plan { ..@site, width: side_of(value) else return refuse("Across") })}
      />
    </label>
    <label>
      "Down (ft)"
      <input
        inputmode="numeric"
        value="{@site.depth}"
        on.change={resize(Plan { ..@site, depth: side_of(value) else return refuse("Down") })}
      />
    </label>
    <label>
      "Cuts a season"
      <input inputmode="numeric" value={@rates.visits} on.change={set(it => it.visits = value)}/>
    </label>
  </div>
  <p class="note">
    "These rates are only a starting point. Time your own crew, and put its figures here."
  </p>
  <div class="rates">
    <label>
      "Mowing time spent on new grass (%)"
      <input
        inputmode="numeric"
        value={@rates.efficiency}
        on.change={set(it => it.efficiency = value)}
      />
    </label>
    <label>
      "Cutting by hand (sq ft a minute)"
      <input
        inputmode="numeric"
        value={@rates.hand_square_feet_a_minute}
        on.change={set(it => it.hand_square_feet_a_minute = value)}
      />
    </label>
    <label>
      "Trimming round things (ft a minute)"
      <input
        inputmode="numeric"
        value={@rates.trimmed_feet_a_minute}
        on.change={set(it => it.trimmed_feet_a_minute = value)}
      />
    </label>
    <label>
      "Edging beds (ft a minute)"
      <input
        inputmode="numeric"
        value={@rates.edged_feet_a_minute}
        on.change={set(it => it.edged_feet_a_minute = value)}
      />
    </label>
    <label>
      "A stop with the trimmer (seconds)"
      <input
        inputmode="numeric"
        value={@rates.seconds_a_stop}
        on.change={set(it => it.seconds_a_stop = value)}
      />
    </label>
    <label>
      "A trip to a scrap (seconds)"
      <input
        inputmode="numeric"
        value={@rates.seconds_a_scrap}
        on.change={set(it => it.seconds_a_scrap = value)}
      />
    </label>
    <label>
      "Care of 100 sq ft of bed (min a season)"
      <input
        inputmode="numeric"
        value={@rates.bed_care_minutes}
        on.change={set(it => it.bed_care_minutes = value)}
      />
    </label>
  </div>
}
