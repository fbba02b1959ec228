// Taking a plan to and from a file, and starting another.
import browser
import json
import widgets/dialog
import widgets/toasts
import ../map/pointing
import ../plan/plan as plans { Plan }
import ../plan/starters
import ./document
import ./session

pub fn download() {
  Files.download(File([json.encode(document.plan)], "{document.plan.name}.json"))
}

pub action open(file: File) {
  queue if running

  text = await Files.read_text(file)
  if text is some(contents) and plans.from_json(contents) is some(plan) {
    return await start_from(plan)
  }

  toasts.show("That file isn't a plan from this page.", kind: :error)
}

pub fn start_from(plan: Plan) {
  if plan != document.plan and not (await may_replace()) { return }
  session.select([])
  pointing.zoom_by(0.0)
  if plan == document.plan { return }
  document.commit(plan)
  toasts.show("Opened {plan.name}. Undo brings back the plan that you had.")
}

// A starting plan can always be had again, so there's no need to ask about one.
fn may_replace() -> Bool {
  if [starters.blank(), starters.sample()].has(document.plan) { return true }
  await dialog.confirm(
    "Replace {document.plan.name}?",
    detail: "This browser keeps one plan, and Undo lasts only until the page is closed. To keep this one, download it first.",
    accept: "Replace",
    is_destructive: true,
  )
}
