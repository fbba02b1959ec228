// What the person is in the middle of: the tool, the selection, and a change that isn't yet made.
import ../editing/editor as editors { Editor, Tool }
import ../editing/edits
import ../editing/joining
import ../labor/estimate { estimate }
import ../plan/plan { Plan }
import ../plan/shape { Point }
import ./document

pub var editor = Editor {}

pub live selected = @editor.selected(document.plan)
pub live is_outlining = @editor.gesture is :outlining(_)
pub live can_undo = @is_outlining or document.can_undo
pub live preview: Plan? = @editor.preview(document.plan)

// The map and the labor follow the preview, while there is one.
pub live shown_plan: Plan = @preview else document.plan
pub live shown = if @preview is some(tried) { estimate(tried) } else { document.estimate }

pub fn choose_tool(tool: Tool) {
  @editor.cancel()
  @editor.tool = tool
  if tool is :draw(_) {
    @editor.selection = []
    @editor.is_adding = false
  }
}

pub fn select(ids: [Int]) {
  @editor = Editor { selection: ids, pointer: @editor.pointer }
}

pub fn toggle_adding() { @editor.is_adding = not @editor.is_adding }

pub fn hover(at: Point?) { @editor.pointer = at }

pub fn press(at: Point, slack: F64, adds: Bool, spacing: F64) {
  @editor.press(document.plan, at, slack, adds: adds, spacing: spacing)
}

pub fn drag_to(at: Point) { @editor.drag_to(at) }

pub fn release(slack: F64) {
  if @editor.release(document.plan, slack) is some(next) { document.commit(next) }
}

pub fn finish_outline() {
  if @editor.finish_outline(document.plan) is some(next) { document.commit(next) }
}

pub fn cancel() { @editor.cancel() }

// The corners of an outline are kept, so that the map can be moved halfway through one.
pub fn interrupt() {
  if not @is_outlining { @editor.cancel() }
}

// An outline's corners are newer than anything in the plan's history, so they go first.
pub fn undo() {
  if @is_outlining { return @editor.take_back_corner() }
  @editor.cancel()
  document.undo()
}

pub fn redo() {
  interrupt()
  document.redo()
}

pub fn join(ids: [Int]) {
  next = joining.joined(document.plan, ids) else return
  document.commit(next)
  select([next.items[next.items.size - 1].id])
}

pub fn delete_selected() {
  document.commit(document.plan.without(@editor.selection))
  select([])
}

pub fn nudge(right: Int, down: Int) {
  @editor.cancel()
  document.commit(edits.moved(document.plan, @editor.selection, right, down))
}
