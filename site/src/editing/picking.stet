// What the pointer is on. `slack` is how many inches it may miss by, which depends on the zoom.
import ../plan/item { Item }
import ../plan/plan { Plan }
import ../plan/shape { Bounds, Point }

// A corner of an item, or else the middle of an edge, where dragging inserts a corner at `index`.
pub data Handle { id: Int, index: Size, at: Point, is_new: Bool }

pub fn item_at(plan: Plan, point: Point, slack: F64) -> Item? {
  small = plan.items.filter(
    item => item.kind.form is not :area and item.shape.distance_to(point) <= slack
  )
  if small.min_by(item => item.shape.distance_to(point)) is some(nearest) { return nearest }
  areas = plan.items.filter(item => item.shape.distance_to(point) == 0.0)
  areas.sorted_by(item => layer(item)).last()
}

// Lawns and paving lie in the order that they were drawn, and the other kinds are shown above them.
fn layer(item: Item) -> Int {
  if item.kind is :lawn | :paving { 0 } else { Int(item.kind) }
}

pub fn items_inside(plan: Plan, box: Bounds) -> List<Int> {
  inside = plan.items.filter(item => {
    item.shape.corners.all(
      corner => box.left <= corner.x <= box.right and box.top <= corner.y <= box.bottom
    )
  })

  inside.map(item => item.id)
}

pub fn handles_of(item: Item) -> List<Handle> {
  var handles = List<Handle>()
  if item.shape.corners.size == 1 { return handles }
  for index, (corner, next) in item.shape.edges() {
    handles.push(Handle { id: item.id, index, at: corner, is_new: false })
    if item.kind.form is :area {
      handles.push(Handle {
        id: item.id,
        index: index + 1,
        at: corner.halfway_to(next),
        is_new: true,
      })
    }
  }

  handles
}

pub fn handle_at(item: Item, point: Point, slack: F64) -> Handle? {
  near = handles_of(item).filter(handle => handle.at.distance_to(point) <= slack)
  near.min_by(handle => handle.at.distance_to(point))
}
