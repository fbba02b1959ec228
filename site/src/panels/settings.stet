// The site's size, and the rates that turn work into time.
import ../editing/entries
import ../limits { Limits }
import ../plan/plan { Plan, Rates, allowance_limits, pace_limits, percent_limits, visit_limits }
import ../state/document
import ./fields { NumberField, accepted, warn_of_leaving_site }

fn resize(resized: Plan) {
  if resized.holds_its_items() { document.commit(resized) } else { warn_of_leaving_site() }
}

fn set_width(typed: Str) {
  width = accepted("Across", () => entries.side(typed)) else return
  resize(Plan { ..document.plan, width })
}

fn set_depth(typed: Str) {
  depth = accepted("Down", () => entries.side(typed)) else return
  resize(Plan { ..document.plan, depth })
}

fn rename(name: Str) {
  if not name.is_blank() { document.change(it => it.name = name.trim()) }
}

fn set(make_change: fn(edit Rates)) { document.change(it => make_change(edit it.rates)) }

pub view Settings() {
  live site = document.plan
  live rates = document.plan.rates

  <label>"Site name" <input maxlength="60" value={@site.name} on.change={rename(value)}/></label>
  <div class="fields">
    <NumberField label="Across (ft)" text="{@site.width}" on.enter={set_width(value)}/>
    <NumberField label="Down (ft)" text="{@site.depth}" on.enter={set_depth(value)}/>
    <RateField
      label="Cuts a season"
      rate={@rates.visits}
      limits={visit_limits}
      on.enter={set(it => it.visits = value)}
    />
  </div>
  <p class="note">
    "These rates are only a starting point. Time your own crew, and put its figures here."
  </p>
  <div class="rates">
    <RateField
      label="Mowing time spent on new grass (%)"
      rate={@rates.efficiency}
      limits={percent_limits}
      on.enter={set(it => it.efficiency = value)}
    />
    <RateField
      label="Cutting by hand (sq ft a minute)"
      rate={@rates.hand_square_feet_a_minute}
      limits={pace_limits}
      on.enter={set(it => it.hand_square_feet_a_minute = value)}
    />
    <RateField
      label="Trimming round things (ft a minute)"
      rate={@rates.trimmed_feet_a_minute}
      limits={pace_limits}
      on.enter={set(it => it.trimmed_feet_a_minute = value)}
    />
    <RateField
      label="Edging beds (ft a minute)"
      rate={@rates.edged_feet_a_minute}
      limits={pace_limits}
      on.enter={set(it => it.edged_feet_a_minute = value)}
    />
    <RateField
      label="A stop with the trimmer (seconds)"
      rate={@rates.seconds_a_stop}
      limits={allowance_limits}
      on.enter={set(it => it.seconds_a_stop = value)}
    />
    <RateField
      label="A trip to a scrap (seconds)"
      rate={@rates.seconds_a_scrap}
      limits={allowance_limits}
      on.enter={set(it => it.seconds_a_scrap = value)}
    />
    <RateField
      label="Care of 100 sq ft of bed (min a season)"
      rate={@rates.bed_care_minutes}
      limits={allowance_limits}
      on.enter={set(it => it.bed_care_minutes = value)}
    />
  </div>
}

// `limits` are those of the rate's type.
view RateField(label: Str, rate: Int, limits: Limits, on.enter: Int) {
  fn enter(typed: Str) {
    on.enter(accepted(label, () => entries.rate(typed, limits)) else return)
  }

  <NumberField label={label} text="{rate}" on.enter={enter(value)}/>
}
