// The season's labor as a list of jobs.
import fields
import ../mowing/mower { Mower }
import ../words
import ./estimate { Estimate }

// `mower` is the position of the one that does the job, if it's mowing.
pub data Job {
  name: Text,
  amount: Text,
  minutes: Int,
  mower: Int? = none,
  is_by_hand: Bool = false,
}

pub Job is fields.Fields

pub fn jobs_of(estimate: Estimate, mowers: [Mower]) -> List<Job> {
  // The rows add up to the two figures above them.
  claim if estimate.labor.mowing.size == mowers.size and estimate.labor.total() returns total {
    result.sum(job => job.minutes) == total
  }

  claim if estimate.labor.by_hand() returns by_hand {
    result.sum(job => if job.is_by_hand { job.minutes } else { 0 }) == by_hand
  }

  Estimate { work, labor, .. } = estimate
  mowing = List.filled_by(mowers.size, at => Job {
    name: mowers[at].title(),
    amount: words.area(work.mown_areas[at]),
    minutes: labor.mowing[at],
    mower: at,
  })

  mowing + [
    hand_job("Cutting by hand", words.area(work.hand_area), labor.hand_cutting),
    hand_job("Trimming round things", words.length(work.trimmed_length), labor.trimming),
    hand_job("Edging beds", words.length(work.edged_length), labor.edging),
    hand_job("Stops with the trimmer", work.stops.with_commas(), labor.stops),
    Job { name: "Trips to scraps", amount: work.scraps.with_commas(), minutes: labor.scraps },
    Job {
      name: "Weeding and mulching",
      amount: words.area(work.bed_area),
      minutes: labor.bed_care,
    },
  ]
}

fn hand_job(name: Str, amount: Str, minutes: Int) -> Job {
  Job { name, amount, minutes, is_by_hand: true }
}
