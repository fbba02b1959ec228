// What's selected: what it costs, and what can be done with it.
import icons { Icon }
import ../editing/edits
import ../editing/entries
import ../editing/joining
import ../labor/estimate { estimate }
import ../plan/item { Item }
import ../state/document
import ../state/session
import ../words
import ./fields { LengthField, NumberField, accepted }
import ./gap { Gap }
import ./measures { Measures }

pub view Inspector(items: List<Item>) {
  live ids = items.map(item => item.id)

  <section class="inspector card stack" aria-label="Selection">
    <div class="row">
      <h2>
        if items is [only] { "{only.name}" } else { "{items.size} things" }
      </h2>
      <button class="ghost small end" on.click={session.delete_selected()}>
        <Icon name={icons.trash}/>"Delete"
      </button>
    </div>
    if items.all(item => item.kind is not :trailer) { <Cost ids={@ids}/> }
    if items is [only] { <Fields item={only} key={only.id}/> }
    if session.editor.pair(document.plan) is some((first, second)) {
      <Gap first={first} second={second}/>
    }
    <JoinOffer ids={@ids}/>
  </section>
}

view Cost(ids: List<Int>) {
  live change = document.estimate.labor.change_from(estimate(document.plan.without(ids)).labor)

  <p id="cost">
    "With {if ids.size == 1 { "it" } else { "them" }} here, a season has "
    <b>{words.time_change(@change.by_hand)}</b> " of hand trimming, and "
    <b>{words.time_change(@change.total)}</b> " in all."
  </p>
}

view JoinOffer(ids: List<Int>) {
  live change = joining.joined(document.plan, ids)
    .map(next => estimate(next).labor.change_from(document.estimate.labor))

  if @change is some(change) {
    <div class="row">
      <button class.primary={change.total < 0} on.click={session.join(ids)}>
        if ids.size == 1 { "Mulch round it" } else { "Join into one bed" }
      </button>
      <span id="saving">
        "{if change.total <= 0 { "Saves" } else { "Adds" }} {words.time(change.total.abs())} a season"
      </span>
    </div>
  }
}

view Fields(item: Item) {
  <div class="fields">
    <label>
      "Name" <input maxlength="40" value={item.name} on.change={rename(item.id, value)}/>
    </label>
    if item.kind is :bank {
      <NumberField label="Slope (°)" text="{item.slope}" on.enter={set_slope(item.id, value)}/>
    }
    if item.kind.form is :area {
      <LengthField
        label="Margin (in)"
        text="{item.shape.radius}"
        on.enter={set_margin(item.id, value)}
      />
    } else if item.kind is not :trailer {
      <LengthField
        label="Thickness (in)"
        text="{2 * item.shape.radius}"
        on.enter={set_thickness(item.id, value)}
      />
    }
  </div>
  if item.kind.role is :grass { <CutWith item={item}/> }
  <Measures item={item}/>
  if item.kind.is_surface()
      and document.plan.items.last_where(other => other.kind.is_surface())?.id != item.id {
    <div class="row">
      <button class="small" on.click={bring_to_front(item.id)}>"Bring to front"</button>
    </div>
  }
}

view CutWith(item: Item) {
  <div class="fields">
    <label>
      "Cut with"
      <select value={item.cut_with} on.change={choose_mower(item.id, value)}>
        <option value="">"Widest"</option>
        for mower in document.plan.mowers { <option value={mower.id}>{mower.title()}</option> }
      </select>
    </label>
  </div>
}

fn choose_mower(id: Int, cut_with: Int?) {
  if edits.with_choice(document.plan, id, cut_with) is some(next) { document.commit(next) }
}

fn change_item(id: Int, make_change: fn(edit Item)) {
  at = document.plan.items.find_where(item => item.id == id) else return
  document.change(plan => make_change(edit plan.items[at]))
}

fn rename(id: Int, name: Str) {
  if not name.is_blank() { change_item(id, item => item.name = name.trim()) }
}

fn set_slope(id: Int, typed: Str) {
  slope = accepted("Slope", () => entries.bank_slope(typed)) else return
  change_item(id, item => item.slope = slope)
}

fn set_margin(id: Int, typed: Str) {
  shape = (document.plan.item(id) else return).shape
  margin = accepted("Margin", () => entries.margin(typed, shape)) else return
  set_radius(id, margin)
}

fn set_thickness(id: Int, typed: Str) {
  thickness = accepted("Thickness", () => entries.thickness(typed)) else return
  set_radius(id, thickness / 2)
}

fn set_radius(id: Int, radius: Int) {
  var shape = (document.plan.item(id) else return).shape
  shape.radius = radius
  if edits.with_shape(document.plan, id, shape) is some(next) { document.commit(next) }
}

fn bring_to_front(id: Int) { document.commit(edits.brought_to_front(document.plan, id)) }
