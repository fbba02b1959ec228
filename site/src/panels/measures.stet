// The fields in which a thing's place and size are typed.
import widgets/toasts
import ../editing/lengths
import ../editing/measures { Measure, range_round, with_measure }
import ../plan/item { Item }
import ../state/document
import ./fields { LengthField }

pub view Measures(item: Item) {
  <div class="fields measures">
    for measure in Measure.all {
      inches = measure.of(item) else continue
      <LengthField
        label={measure.label}
        text={lengths.to_text(inches)}
        on.enter={set_measure(item.id, measure, value)}
      />
    }
  </div>
}

fn set_measure(id: Int, measure: Measure, typed: Str) {
  plan = document.plan
  now = measure.of(plan.item(id) else return) else return
  entry = lengths.from_text(typed, :foot)
  if entry is some(inches) and with_measure(plan, id, measure, inches) is some(next) {
    return document.commit(next)
  }

  (least, most) = range_round(now, inches => with_measure(plan, id, measure, inches) is not none)
  advice = if entry is none { "written like {lengths.examples}" } else { "which fits on the site" }
  toasts.show(
    "{measure.label}: Enter a length from {lengths.to_text(least)} to {lengths.to_text(most)}, {advice}.",
    kind: :error,
  )
}
