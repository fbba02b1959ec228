// What each obstacle costs, which is what taking away that one alone would save.
import fields
import ../plan/item { Item }
import ../plan/meaning { stops_mowers }
import ../plan/plan { Plan }
import ./estimate { estimate }
import ./labor { Labor }

pub data Cost { id: Int, name: Text, by_hand: Int, total: Int }
pub Cost is fields.Fields

pub fn costs_of(plan: Plan) -> List<Cost> {
  // All that stops a mower is listed, and nothing else is.
  claim every item in plan.items {
    if stops_mowers(item.kind) {
      any cost in result { is_cost_of(plan, item, cost) }
    }
  }

  claim result.size == plan.items.count(item => stops_mowers(item.kind))

  with_all = estimate(plan).labor
  plan.items.filter(item => item.kind.is_obstacle()).map(item => cost_of(plan, item, with_all))
}

spec fn is_cost_of(plan: Plan, item: Item, cost: Cost) -> Bool {
  (with_it, without_it) = (estimate(plan).labor, estimate(plan.without([item.id])).labor)
  cost.id == item.id
    and cost.name == item.name
    and cost.by_hand == with_it.by_hand() - without_it.by_hand()
    and cost.total == with_it.total() - without_it.total()
}

fn cost_of(plan: Plan, item: Item, with_all: Labor) -> Cost {
  claim if with_all == estimate(plan).labor { is_cost_of(plan, item, result) }

  change = with_all.change_from(estimate(plan.without([item.id])).labor)
  Cost { id: item.id, name: item.name, by_hand: change.by_hand, total: change.total }
}
