// The fields in which a thing's place and size are typed.
import ../editing/entries
import ../editing/lengths
import ../editing/measures { Measure }
import ../plan/item { Item }
import ../state/document
import ./fields { LengthField, accepted }

pub view Measures(item: Item) {
  <div class="fields measures">
    for measure in Measure.all {
      inches = measure.of(item) else continue
      <LengthField
        label={measure.label}
        text={lengths.to_text(inches)}
        on.enter={set_measure(item.id, measure, value)}
      />
    }
  </div>
}

fn set_measure(id: Int, measure: Measure, typed: Str) {
  next =
    accepted(measure.label, () => entries.measure(typed, document.plan, id, measure)) else return
  document.commit(next)
}
