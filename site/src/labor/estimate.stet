// All that follows from a plan: who cuts what, and how long it takes.
import ../mowing/choices { Choice }
import ../mowing/ground { Ground }
import ../mowing/shares { Shares, share_out }
import ../plan/meaning { is_ground_of }
import ../plan/plan { Plan }
import ../plan/survey { choices_of, place, survey }
import ./labor { Labor, season_of }
import ./work { Work, measure_work }

pub data Estimate {
  ground: Ground,
  choices: List<Choice>,
  shares: Shares,
  work: Work,
  labor: Labor,
}

pub fn estimate(plan: Plan) -> Estimate {
  claim is_ground_of(plan, result.ground)
  claim result.ground == survey(plan, place(plan))
  claim result.choices == choices_of(plan, place(plan))
  claim result.shares == share_out(result.ground, plan.mowers, result.choices)
  claim result.work == measure_work(place(plan), result.ground, plan.mowers, result.shares)
  claim result.labor == season_of(result.work, plan.mowers, plan.rates)

  things = place(plan)
  ground = survey(plan, things)
  choices = choices_of(plan, things)
  shares = share_out(ground, plan.mowers, choices)
  work = measure_work(things, ground, plan.mowers, shares)
  Estimate { ground, choices, shares, labor: season_of(work, plan.mowers, plan.rates), work }
}
