// What each obstacle costs, which is what taking away that one alone would save.
import fields
import ../plan/plan { Plan }
import ./estimate { estimate }

pub data Cost { id: Int, name: Text, by_hand: Int, total: Int }
pub Cost is fields.Fields

pub fn costs_of(plan: Plan) -> List<Cost> {
  with_all = estimate(plan).labor
  plan.items.filter(item => item.kind.is_obstacle()).map(item => {
    change = with_all.change_from(estimate(plan.without([item.id])).labor)
    Cost { id: item.id, name: item.name, by_hand: change.by_hand, total: change.total }
  })
}
