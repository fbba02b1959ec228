// What presses, drags and clicks mean. A gesture never changes the plan while it lasts: it has a
// preview, and gives a new plan when it ends. So one that's interrupted leaves nothing behind.
import ../plan/item { Item, Kind }
import ../plan/places { Point }
import ../plan/plan { Plan }
import ../plan/shape { Shape, rectangle }
import ./edits { snapped, snapped_point }
import ./picking { Handle }
import ./placing

pub type Tool = select | pan | draw(Kind) | move_picture | mark_picture

pub type Gesture =
  | idle
  | moving(from: Point, id: Int)
  | reshaping(Handle)
  | sliding(from: Point)  // The picture is being moved.
  | boxing(from: Point, under: Int?, adds: Bool)
  | starting(Point)  // A drawing tool's first press, which may become a drag or a click.
  | outlining(corners: List<Point>)

pub data Editor {
  tool: Tool = :select,
  selection: List<Int> = [],
  gesture: Gesture = :idle,
  pointer: Point? = none,
  is_dragging: Bool = false,
  is_adding: Bool = false,  // It stands in for Shift, which a phone doesn't have.
}

pub fn Editor.selected(self, plan: Plan) -> List<Item> {
  plan.items.filter(item => @selection.has(item.id))
}

// The two obstacles, if that's what's selected, in the order that they were picked. A box picks
// things in the order that they were drawn.
pub fn Editor.pair(self, plan: Plan) -> (Item, Item)? {
  [first, second] = @selection.filter_map(id => plan.item(id)) else return none
  if first.kind.is_obstacle() and second.kind.is_obstacle() { (first, second) } else { none }
}

pub fn Editor.cancel(edit self) {
  @gesture = :idle
  @is_dragging = false
}

// With `adds`, the press adds to the selection or takes from it. `spacing` says which handles show.
pub fn Editor.press(
  edit self,
  plan: Plan,
  at: Point,
  slack: F64,
  adds: Bool = false,
  spacing: F64 = 0.0,
) {
  @pointer = at
  @is_dragging = false
  match @tool {
    :select => @grab(plan, at, slack, adds or @is_adding, spacing)
    :pan | :mark_picture => {}
    :move_picture => @gesture = :sliding(at)
    :draw(_) => if @gesture is not :outlining(_) { @gesture = :starting(snapped_point(at)) }
  }
}

fn Editor.grab(edit self, plan: Plan, at: Point, slack: F64, adds: Bool, spacing: F64) {
  match picking.grip_at(plan, @selection, at, slack, adds, spacing) {
    :handle(handle) => @gesture = :reshaping(handle)
    :things(ids, clicked) => {
      @selection = ids
      @gesture = :moving(at, clicked)
    }
    :box(under) => @gesture = :boxing(at, under, adds)
  }
}

pub fn Editor.drag_to(edit self, at: Point) {
  @pointer = at
  @is_dragging = true
}

// Returns the new plan, if the gesture has made one.
pub fn Editor.release(edit self, plan: Plan, slack: F64) -> Plan? {
  claim if plan.is_sound() and result is some(next) { next.is_sound() }
  claim if old @tool is :select and old @gesture is :moving(_, _) and result is some(next) {
    edits.keeps_every_shape(plan, next)
  }

  previewed = @preview(plan)
  (gesture, is_click) = (copy @gesture, not @is_dragging)
  @cancel()
  at = try @pointer
  match gesture {
    :idle => {}
    :moving(_, id) if is_click => @selection = [id]
    :moving(_, _) | :reshaping(_) | :sliding(_) => return previewed
    :boxing(_, under, adds) if is_click => @click_on(under, adds)
    :boxing(from, _, adds) => {
      if not adds { @selection = [] }
      inside = picking.items_inside(plan, rectangle(from, at).bounds())
      @selection = Set.of(@selection + inside).keys()
    }
    :starting(from) => {
      if is_click and @tool is :draw(kind) and kind.form is not :spot {
        @gesture = :outlining([from])
      } else {
        return @keep(previewed)
      }
    }
    :outlining(corners) => return @add_corner(plan, corners, at, slack)
  }

  none
}

// A plain click on the lawn only lets go of what was selected.
fn Editor.click_on(edit self, under: Int?, adds: Bool) {
  if not adds and not @selection.is_empty() { return @selection.clear() }
  id = under else return
  if @selection.has(id) { @selection.retain(other => other != id) } else { @selection.push(id) }
}

// A click on the first corner closes an outline, and so does a second click on the last.
fn Editor.add_corner(edit self, plan: Plan, corners: [Point], at: Point, slack: F64) -> Plan? {
  corner = snapped_point(at)
  is_repeat = [corners[0], corners[corners.size - 1]].any(
    end => end == corner or end.distance_to(at) <= slack
  )
  @gesture = :outlining(if is_repeat { corners } else { corners + [corner] })
  is_line = @tool is :draw(kind) and kind.form is :line
  if is_repeat or is_line { @finish_outline(plan) } else { none }
}

pub fn Editor.take_back_corner(edit self) {
  if edit @gesture is :outlining(corners) and corners.size > 1 {
    _ = corners.pop()
  } else {
    @cancel()
  }
}

// Does nothing until the corners make a shape.
pub fn Editor.finish_outline(edit self, plan: Plan) -> Plan? {
  claim if plan.is_sound() and result is some(next) { next.is_sound() }

  @keep(@outlined(plan))
}

// The plan with the outline as it stands, if that can be drawn.
pub fn Editor.outlined(self, plan: Plan) -> Plan? {
  (:draw(kind), :outlining(corners)) = (@tool, @gesture) else return none
  with_outline(plan, kind, corners)
}

// A new area is selected, so that it can be adjusted. Smaller things tend to come in numbers, so
// their tool stays.
fn Editor.keep(edit self, drawn: Plan?) -> Plan? {
  item = try (try drawn).items.last()
  @cancel()
  if item.kind.form is :area {
    @tool = :select
    @selection = [item.id]
  }

  drawn
}

// The plan as it would be if the gesture ended here.
pub fn Editor.preview(self, plan: Plan) -> Plan? {
  at = try @pointer
  if @tool is :draw(kind) { return @drawing_preview(plan, kind, snapped_point(at)) }
  if not @is_dragging { return none }
  match @gesture {
    :moving(from, _) =>
      edits.moved(plan, @selection, snapped(at.x - from.x), snapped(at.y - from.y))
    :sliding(from) => placing.moved(plan, snapped(at.x - from.x), snapped(at.y - from.y))
    :reshaping(handle) => reshaped(plan, handle, snapped_point(at))
    else => none
  }
}

fn Editor.drawing_preview(self, plan: Plan, kind: Kind, at: Point) -> Plan? {
  if kind.form is :spot {
    return edits.with_new(plan, kind, edits.stamp(plan, kind, at))
  }

  match @gesture {
    :starting(from) if kind.form is :area => edits.with_new(plan, kind, rectangle(from, at))
    :starting(from) => with_outline(plan, kind, [from, at])
    :outlining(corners) => with_outline(plan, kind, corners + [at])
    else => none
  }
}

fn with_outline(plan: Plan, kind: Kind, corners: [Point]) -> Plan? {
  if corners.all(corner => corner == corners[0]) { return none }
  edits.with_new(plan, kind, Shape { corners, radius: kind.usual_radius })
}

// A corner that's dropped on the one beside it is removed.
fn reshaped(plan: Plan, handle: Handle, to: Point) -> Plan? {
  item = try plan.item(handle.id)

  // Another tab may have changed the item since its handle was picked up.
  if not picking.handles_of(item).has(handle) { return none }
  shape = item.shape
  var corners = copy shape.corners
  if handle.is_new { corners.insert(handle.index, to) } else { corners[handle.index] = to }
  kept = Shape { corners }.edges().filter(((corner, next)) => corner != next).map(edge => edge.0)
  if kept.size < 2 { return none }
  edits.with_shape(plan, handle.id, Shape { ..shape, corners: kept })
}
