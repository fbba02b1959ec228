// All that follows from a plan: who cuts what, and how long it takes.
import ../mowing/ground { Ground }
import ../mowing/shares { Shares, share_out }
import ../plan/meaning { is_ground_of }
import ../plan/plan { Plan }
import ../plan/survey { place, survey }
import ./labor { Labor, season_of }
import ./work { Work, measure_work }

pub data Estimate { ground: Ground, shares: Shares, work: Work, labor: Labor }

pub fn estimate(plan: Plan) -> Estimate {
  claim is_ground_of(plan, result.ground)
  claim result.ground == survey(plan, place(plan))
  claim result.shares == share_out(result.ground, plan.mowers)
  claim result.work == measure_work(place(plan), result.ground, plan.mowers, result.shares)
  claim result.labor == season_of(result.work, plan.mowers, plan.rates)

  things = place(plan)
  ground = survey(plan, things)
  shares = share_out(ground, plan.mowers)
  work = measure_work(things, ground, plan.mowers, shares)
  Estimate { ground, shares, labor: season_of(work, plan.mowers, plan.rates), work }
}
