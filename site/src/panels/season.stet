// The season's labor: its total, and the jobs that it's made of.
import extra/data_table
import ../labor/estimate { Estimate }
import ../labor/jobs { jobs_of }
import ../labor/labor { Labor }
import ../labor/work { smallest_scrap_square_feet }
import ../mowing/mower { Mower }
import ../words

pub view SeasonTotal(labor: Labor) {
  <section class="season" aria-label="The season's labor">
    <h2>"The season's labor"</h2>
    <p id="total">{words.time(labor.total())}</p>
    <div class="split-bar" aria-hidden="true">
      for at, minutes in labor.mowing key at {
        <span class="mower-{at}" style.flex-grow={minutes}></span>
      }
      <span class="by-hand" style.flex-grow={labor.by_hand()}></span>
      <span style.flex-grow={labor.scraps + labor.bed_care}></span>
    </div>
    <p class="muted"><b id="by-hand">{words.time(labor.by_hand())}</b>" of it is hand trimming."</p>
  </section>
}

pub view Jobs(estimate: Estimate, mowers: List<Mower>) {
  live columns = [
    data_table.column("name", "Job", sortable: false),
    data_table.column("amount", "Amount", sortable: false, numeric: true),
    data_table.column("minutes", "Season", numeric: true),
  ]
  live table =
    data_table.table(jobs_of(estimate, mowers), job => "{job.mower else -1} {job.name}", @columns)

  <data_table.Table table={@table} label="Jobs" cards={false} class="compact">
    view cell(job, field) {
      match field {
        "name" => {
          if job.mower is some(at) {
            <span class="swatch mower-{at}"></span>
          } else {
            <span class="swatch" class.by-hand={job.is_by_hand}></span>
          }
          "{job.name}"
        }
        "amount" => "{job.amount}"
        else => "{words.time(job.minutes)}"
      }
    }
  </data_table.Table>
  <p class="note">
    "A scrap is a piece of grass, of {smallest_scrap_square_feet} sq ft or more, that all belongs to hand trimming, or all to one mower other than the widest at work. "
    "That's the widest that has such a piece. "
    "Each scrap takes a trip, even where it touches another. "
    "The trimmer stops at each thing that touches grass."
  </p>
}
