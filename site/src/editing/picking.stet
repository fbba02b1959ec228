// What the pointer is on. `slack` is how many inches it may miss by, which depends on the zoom.
import ../plan/item { Item }
import ../plan/places { Point, dot, longest_side_feet, vector_of }
import ../plan/plan { Plan }
import ../plan/shape { Bounds, Shape }
import ./middles { inches_from_middle }

// A corner of an item, or else the middle of an edge, where dragging inserts a corner at `index`.
pub data Handle { id: Int, index: Size, at: Point, is_new: Bool }

// What a press with the Select tool takes hold of.
pub type Grip =
  | handle(Handle)
  | things(ids: List<Int>, clicked: Int)  // A drag moves them all, and a click selects the one.
  | box(under: Int?)                      // A drag draws a box, and a click is on what's under it.

// The first of these that applies is taken: a handle, a middle, a thing, a box. With `adds`, the
// press is only for changing the selection, so it's always a box.
pub fn grip_at(
  plan: Plan,
  selection: [Int],
  point: Point,
  slack: F64,
  adds: Bool,
  spacing: F64,
) -> Grip {
  if adds { return :box(item_at(plan, point, slack)?.id) }

  // Handles show only while one thing is selected.
  selected = plan.items.filter(item => selection.has(item.id))
  if selected is [only] and handle_at(only, point, slack, spacing: spacing) is some(handle) {
    return :handle(handle)
  }

  // A drag from a middle moves the selection, though a click there still picks what's on top.
  under = item_at(plan, point, slack)
  if selected.first_where(item => is_held_by_middle(item, point, slack, under)) is some(held) {
    clicked = if under is some(item) and not item.kind.is_surface() { item.id } else { held.id }
    return :things(selection, clicked)
  }

  // Lawns are under everything, so dragging on one draws a box, unless it's been clicked first.
  if under is some(item) {
    if selection.has(item.id) { return :things(selection, item.id) }
    if not item.kind.is_surface() { return :things([item.id], item.id) }
  }

  :box(under?.id)
}

// How near a place is to a thing's middle. A press that's on it moves the thing whatever handles
// are near, and one that's nearly on it does so unless it takes a handle.
type Aim = on_middle | nearly_on_middle | off_middle

// The pointer and the corners are on whole inches, which is coarser than a close zoom's slack.
const rounding_inches = 2.0

fn aim_of(inches_off: F64, slack: F64) -> Aim {
  if inches_off <= slack / 2.0 { return :on_middle }
  if inches_off - rounding_inches <= slack / 2.0 { :nearly_on_middle } else { :off_middle }
}

// A handle has to be nearer than the thing's middle, and one that's on it needs a closer zoom.
fn handle_at(item: Item, point: Point, slack: F64, spacing: F64 = 0.0) -> Handle? {
  miss = inches_from_middle(item.shape, point)
  if aim_of(miss, slack) is :on_middle { return none }
  near =
    shown_handles(item, spacing).filter(handle => handle.at.distance_to(point) <= min(slack, miss))
  nearest = try near.min_by(handle => handle.at.distance_to(point))
  if aim_of(inches_from_middle(item.shape, nearest.at), slack) is :on_middle { return none }
  nearest
}

// `under` is what the pointer would pick otherwise. That comes first only if it stands on the
// middle of a lawn, a bank or paving.
fn is_held_by_middle(item: Item, point: Point, slack: F64, under: Item?) -> Bool {
  miss = inches_from_middle(item.shape, point)
  is_stood_on = item.kind.is_surface()
    and under is some(other)
    and not other.kind.is_surface()
    and other.shape.distance_to(point) <= miss
  aim_of(miss, slack) is not :off_middle and not is_stood_on
}

fn item_at(plan: Plan, point: Point, slack: F64) -> Item? {
  small = plan.items.filter(
    item => item.kind.form is not :area and item.shape.distance_to(point) <= slack
  )
  if small.min_by(item => item.shape.distance_to(point)) is some(nearest) { return nearest }
  areas = plan.items.filter(item => item.shape.distance_to(point) == 0.0)
  areas.sorted_by(item => layer(item)).last()
}

// Lawns and paving lie in the order that they were drawn, and the other kinds are shown above them.
fn layer(item: Item) -> Int {
  if item.kind is :lawn | :paving { 0 } else { Int(item.kind) }
}

pub fn items_inside(plan: Plan, box: Bounds) -> List<Int> {
  inside = plan.items.filter(item => {
    item.shape.corners.all(
      corner => box.left <= corner.x <= box.right and box.top <= corner.y <= box.bottom
    )
  })

  inside.map(item => item.id)
}

pub fn handles_of(item: Item) -> List<Handle> {
  var handles = List<Handle>()
  if item.shape.corners.size == 1 { return handles }
  for index, (corner, next) in item.shape.edges() {
    handles.push(Handle { id: item.id, index, at: corner, is_new: false })
    if item.kind.form is :area {
      handles.push(Handle {
        id: item.id,
        index: index + 1,
        at: middle_of_edge(item.shape, corner, next),
        is_new: true,
      })
    }
  }

  handles
}

// Both edges of a strip run through its middle, which is for moving it. So theirs are on its rim.
fn middle_of_edge(shape: Shape, from: Point, to: Point) -> Point {
  halfway = from.halfway_to(to)
  if shape.corners.size > 2 or from == to { return halfway }
  outward = vector_of(from).direction_to(vector_of(to)).turned_left()
  rim = vector_of(halfway).moved(outward, F64(shape.radius))
  Point {
    x: rim.east.round().to_int_clamped(0, longest_side_feet * 12),
    y: rim.south.round().to_int_clamped(0, longest_side_feet * 12),
  }
}

// A curve is many gentle corners that are close together. Its handles show only where they're
// `spacing` inches from the others, and any other handle always shows.
pub fn shown_handles(item: Item, spacing: F64) -> List<Handle> {
  corners = item.shape.corners
  is_gentle = List.filled_by(corners.size, at => turns_gently(corners, at))
  var is_on_curve = List.filled(corners.size, false)
  for at, (corner, next) in item.shape.edges() {
    after = (at + 1) % corners.size
    if is_gentle[at] and is_gentle[after] and corner.distance_to(next) < spacing {
      is_on_curve[at] = true
      is_on_curve[after] = true
    }
  }

  var shown = List<Handle>(), on_curves = List<Handle>()
  for handle in handles_of(item) {
    if is_on_curve[handle.index % corners.size]
        or (handle.is_new and is_on_curve[handle.index - 1]) {
      on_curves.push(handle)
    } else {
      shown.push(handle)
    }
  }

  for handle in on_curves.sorted_by(handle => handle.is_new) {
    if shown.all(other => other.at.distance_to(handle.at) >= spacing) { shown.push(handle) }
  }

  shown
}

// Whether the outline turns by under 60 degrees at a corner.
fn turns_gently(corners: [Point], at: Size) -> Bool {
  (before, after) =
    (corners[(at + corners.size - 1) % corners.size], corners[(at + 1) % corners.size])
  corner = corners[at]
  F64(dot(corner, before, after)) < -0.5 * corner.distance_to(before) * corner.distance_to(after)
}
