// The site's size, and the rates that turn work into time.
import widgets/toasts
import ../editing/lengths
import ../plan/plan { Plan, Rates, Side }
import ../state/document

fn resize(resized: Plan) {
  if resized.holds_its_items() { return document.commit(resized) }
  toasts.show("That would leave something off the site. Move it first.", kind: :warning)
}

fn side_of(typed: Str) -> Side? {
  inches = try lengths.from_text(typed, :foot)
  if inches % 12 == 0 { Side.of(inches / 12) } else { none }
}

fn refuse(label: Str) {
  toasts.show("{label}: Enter whole feet, from 20 to 1,000.", kind: :error)
}

fn rename(name: Str) {
  if not name.is_blank() { document.change(it => it.name = name.trim()) }
}

fn set(make_change: fn(edit Rates)) { document.change(it => make_change(edit it.rates)) }

pub view Settings() {
  live site = document.plan
  live rates = document.plan.rates

  <label>"Site name" <input maxlength="60" value={@site.name} on.change={rename(value)}/></label>
  <div class="fields">
    <label>
      "Across (ft)"
      <input
        inputmode="numeric"
        value="{@site.width}"
        on.change={resize(Plan { ..@site, width: side_of(value) else return refuse("Across") })}
      />
    </label>
    <label>
      "Down (ft)"
      <input
        inputmode="numeric"
        value="{@site.depth}"
        on.change={resize(Plan { ..@site, depth: side_of(value) else return refuse("Down") })}
      />
    </label>
    <RateField
      label="Cuts a season"
      rate={@rates.visits}
      least={1}
      most={365}
      on.enter={set(it => it.visits = value)}
    />
  </div>
  <p class="note">
    "These rates are only a starting point. Time your own crew, and put its figures here."
  </p>
  <div class="rates">
    <RateField
      label="Mowing time spent on new grass (%)"
      rate={@rates.efficiency}
      least={10}
      most={100}
      on.enter={set(it => it.efficiency = value)}
    />
    <RateField
      label="Cutting by hand (sq ft a minute)"
      rate={@rates.hand_square_feet_a_minute}
      least={1}
      most={1000}
      on.enter={set(it => it.hand_square_feet_a_minute = value)}
    />
    <RateField
      label="Trimming round things (ft a minute)"
      rate={@rates.trimmed_feet_a_minute}
      least={1}
      most={1000}
      on.enter={set(it => it.trimmed_feet_a_minute = value)}
    />
    <RateField
      label="Edging beds (ft a minute)"
      rate={@rates.edged_feet_a_minute}
      least={1}
      most={1000}
      on.enter={set(it => it.edged_feet_a_minute = value)}
    />
    <RateField
      label="A stop with the trimmer (seconds)"
      rate={@rates.seconds_a_stop}
      least={0}
      most={1000}
      on.enter={set(it => it.seconds_a_stop = value)}
    />
    <RateField
      label="A trip to a scrap (seconds)"
      rate={@rates.seconds_a_scrap}
      least={0}
      most={1000}
      on.enter={set(it => it.seconds_a_scrap = value)}
    />
    <RateField
      label="Care of 100 sq ft of bed (min a season)"
      rate={@rates.bed_care_minutes}
      least={0}
      most={1000}
      on.enter={set(it => it.bed_care_minutes = value)}
    />
  </div>
}

// `least` and `most` are the ends of the rate's type.
view RateField(label: Str, rate: Int, least: Int, most: Int, on.enter: Int) {
  fn enter(typed: Str) {
    if lengths.count_from_text(typed) is some(number) and least <= number <= most {
      return on.enter(number)
    }

    toasts.show("{label}: Enter a whole number from {least} to {most.with_commas()}.", kind: :error)
  }

  <label>"{label}" <input inputmode="numeric" value="{rate}" on.change={enter(value)}/></label>
}
