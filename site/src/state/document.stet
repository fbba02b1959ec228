// The plan as it's saved, and its history.
import storage
import extra/undo { History }
import ../labor/estimate as estimates
import ../plan/plan as plans { Plan }
import ../plan/starters

var history = History<Plan>.new(max_steps: 200)

// Undo would erase what another tab has saved, so the history ends there.
live saved = storage.slot(
  "plan",
  starters.sample(),
  from_text: plans.from_json,
  on.outside_change: @history.clear(),
)

pub live plan: Plan = @saved.value
pub live estimate = estimates.estimate(@plan)
pub live can_undo = @history.can_undo()
pub live can_redo = @history.can_redo()
pub live is_unreadable = @saved.is_unreadable

// Saves the plan as one step that can be undone.
pub fn commit(next: Plan) {
  require next.can_be_saved()

  if next == @plan { return }
  @history.record(@plan)
  @saved.set(next)
}

pub fn change(make_change: fn(edit Plan)) {
  var next = copy @plan
  make_change(edit next)
  commit(next)
}

pub fn undo() {
  var earlier = copy @plan
  if @history.undo(edit earlier) { @saved.set(earlier) }
}

pub fn redo() {
  var later = copy @plan
  if @history.redo(edit later) { @saved.set(later) }
}
