// What the person is in the middle of: the tool, the selection, and a change that isn't yet made.
import widgets/toasts
import ../editing/editor as editors { Editor, Tool }
import ../editing/edits
import ../editing/joining
import ../editing/placing { BadMark }
import ../labor/estimate { estimate }
import ../plan/places { Point }
import ../plan/plan { Plan }
import ./document

pub var editor = Editor {}

// The points on the picture whose real distance is about to be typed.
pub var marks = List<Point>()

pub live selected = @editor.selected(document.plan)
pub live is_outlining = @editor.gesture is :outlining(_)
pub live is_placing = @editor.tool is :move_picture | :mark_picture
pub live can_undo = @is_outlining or document.can_undo
pub live preview: Plan? = @editor.preview(document.plan)

// The map and the labor follow the preview, while there is one.
pub live shown_plan: Plan = @preview else document.plan

pub live shown = if @preview is some(tried) and not @is_placing {
  estimate(tried)
} else {
  document.estimate
}

// Marks mean nothing once the picture has changed under them, as by Undo or in another tab.
task follow_picture {
  restart on document.plan.picture

  @marks = []
  if @is_placing and document.plan.picture is none { choose_tool(:select) }
}

pub fn choose_tool(tool: Tool) {
  @editor.cancel()
  @editor.tool = tool
  @marks = []
  if tool is not :select | :pan {
    @editor.selection = []
    @editor.is_adding = false
  }
}

pub fn select(ids: [Int]) {
  @editor = Editor { selection: ids, pointer: @editor.pointer }
  @marks = []
}

pub fn toggle_adding() { @editor.is_adding = not @editor.is_adding }

pub fn hover(at: Point?) { @editor.pointer = at }

pub fn press(at: Point, slack: F64, adds: Bool, spacing: F64) {
  @editor.press(document.plan, at, slack, adds: adds, spacing: spacing)
}

pub fn drag_to(at: Point) { @editor.drag_to(at) }

pub fn release(slack: F64) {
  if @editor.tool is :mark_picture { return mark(slack) }
  if @editor.release(document.plan, slack) is some(next) { document.commit(next) }
}

// A mark is snapped as a corner is, until the map is zoomed in far enough to aim better than that.
fn mark(slack: F64) {
  (picture, pointer) = (document.plan.picture else return, @editor.pointer else return)
  at = if slack < F64(edits.snap_inches) { pointer } else { edits.snapped_point(pointer) }
  @marks = placing.with_mark(picture, @marks, at) catch BadMark(why) {
    return toasts.show(why.text, kind: :error)
  }
}

pub fn finish_outline() {
  if @editor.finish_outline(document.plan) is some(next) { document.commit(next) }
}

pub fn cancel() { @editor.cancel() }

// The corners of an outline are kept, so that the map can be moved halfway through one.
pub fn interrupt() {
  if not @is_outlining { @editor.cancel() }
}

// An outline's corners are newer than anything in the plan's history, so they go first.
pub fn undo() {
  if @is_outlining { return @editor.take_back_corner() }
  @editor.cancel()
  document.undo()
}

pub fn redo() {
  interrupt()
  document.redo()
}

pub fn join(ids: [Int]) {
  next = joining.joined(document.plan, ids) else return
  document.commit(next)
  select([next.items[next.items.size - 1].id])
}

pub fn delete_selected() {
  document.commit(document.plan.without(@editor.selection))
  select([])
}

pub fn nudge(right: Int, down: Int) {
  @editor.cancel()
  if @editor.tool is :move_picture {
    return document.commit(placing.moved(document.plan, right, down) else return)
  }

  document.commit(edits.moved(document.plan, @editor.selection, right, down))
}
