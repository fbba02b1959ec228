// Taking a plan to and from a file, and starting another.
import browser
import format { Flat }
import json { Json }
import widgets/dialog
import widgets/toasts
import ../map/pointing
import ../plan/picture { Picture }
import ../plan/plan as plans { Plan }
import ../plan/starters
import ./document
import ./pictures { Checked }
import ./session

// A file is a plan as it's saved, with one more field for what's in its picture. That's read by
// itself, so that the plan gets the checks that a saved one does.
data PlanFile { plan: Flat<Plan>, picture_file: List<u8>? }
data PictureField { picture_file: List<u8>? = none }
PlanFile is Json
PictureField is Json { is_saved = true }

pub fn download() {
  plan = document.plan
  picture_file = if plan.picture is some(picture) {
    await pictures.contents(picture.file)
  } else {
    none
  }

  if plan.picture is not none and picture_file is none {
    toasts.show(
      "This browser doesn't have the picture, so the file has only the drawing.",
      kind: :warning,
    )
  }

  Files.download(
    File([json.encode(PlanFile { plan: Flat(plan), picture_file })], "{plan.name}.json")
  )
}

pub action open(file: File) {
  queue if running

  text = await Files.read_text(file)
  if text is some(contents) and plans.from_json(contents) is some(plan) {
    return await start_with_picture(plan, json.try_decode<PictureField>(contents)?.picture_file)
  }

  toasts.show("That file isn't a plan from this page.", kind: :error)
}

// If the picture is damaged the drawing still opens, and the page says that the picture is missing.
fn start_with_picture(plan: Plan, picture_file: List<u8>?) {
  (some(placed), some(bytes)) = (plan.picture, picture_file) else return await start_from(plan)
  found = await pictures.check(bytes) catch _ { return await start_from(plan) }
  picture = Picture { ..placed, file: found.name, columns: found.columns, rows: found.rows }
  await start_from(Plan { ..plan, picture }, picture: found)
}

pub fn start_from(plan: Plan, picture: Checked? = none) {
  if plan != document.plan and not (await may_replace()) { return }
  if picture is some(found) { await pictures.keep(found) }
  session.select([])
  pointing.zoom_by(0.0)
  if plan == document.plan { return }
  document.commit(plan)
  toasts.show("Opened {plan.name}. Undo brings back the plan that you had.")
}

// A starting plan can always be had again, so there's no need to ask about one.
fn may_replace() -> Bool {
  if [starters.blank(), starters.sample()].has(document.plan) { return true }
  await dialog.confirm(
    "Replace {document.plan.name}?",
    detail: "This browser keeps one plan, and Undo lasts only until the page is closed. To keep this one, download it first.",
    accept: "Replace",
    is_destructive: true,
  )
}
