import json
import random
import ../plan/places { Vector, direction_of, full_turn, vector_of }
import ../plan/sketches { box, disc, feet, two_mower_lawn }
import ./middles

data Desk { plan: Plan, editor: Editor = Editor {} }

// The lawn has the id 1, and the trees have 3 and 4.
fn desk_with(tool: Tool) -> Desk {
  var plan = two_mower_lawn()
  plan.add(:tree, disc(40, 20, 9))
  plan.add(:tree, disc(50, 20, 9))
  Desk { plan, editor: Editor { tool } }
}

fn Desk.release(edit self) {
  if @editor.release(@plan, 6.0) is some(next) { @plan = next }
}

fn Desk.click(edit self, at: Point, adds: Bool = false) {
  @editor.press(@plan, at, 6.0, adds: adds)
  @release()
}

fn Desk.drag(edit self, from: Point, to: Point, adds: Bool = false) {
  @editor.press(@plan, from, 6.0, adds: adds)
  @editor.drag_to(to)
  @release()
}

fn Desk.shapes(self) -> List<Shape> { @plan.items.map(item => item.shape) }

test "a drag on the lawn selects what's in the box, and those then move together" {
  var desk = desk_with(:select)
  desk.drag(feet(35, 15), feet(55, 25))
  desk.drag(feet(40, 20), feet(42, 30))
  expect desk.shapes() == [box(30, 10, 90, 50), disc(10, 30, 48), disc(42, 30, 9), disc(52, 30, 9)]
}

test "clicks select, add, take away and let go" {
  var desk = desk_with(:select)
  desk.click(feet(40, 20))
  desk.click(feet(50, 20), adds: true)
  expect desk.editor.selection == [3, 4]
  desk.click(feet(40, 20), adds: true)
  expect desk.editor.selection == [4]
  desk.click(feet(70, 30))
  expect desk.editor.selection == []
  desk.click(feet(70, 30))
  expect desk.editor.selection == [1]
}

test "a box replaces the selection or adds to it, and a click picks one thing out of it" {
  var desk = desk_with(:select)
  desk.click(feet(40, 20))
  desk.drag(feet(45, 15), feet(55, 25))
  expect desk.editor.selection == [4]
  desk.drag(feet(35, 15), feet(45, 25), adds: true)
  expect desk.editor.selection == [4, 3]
  desk.click(feet(40, 20))
  expect desk.editor.selection == [3]
}

test "a lawn moves once it's been clicked, and leaves its trees behind" {
  var desk = desk_with(:select)
  desk.click(feet(70, 30))
  desk.drag(feet(70, 30), feet(72, 33))
  expect desk.shapes() == [box(32, 13, 92, 53), disc(10, 30, 48), disc(40, 20, 9), disc(50, 20, 9)]
}

test "a tree in the middle of a selected lawn is dragged, and one in a selected bed is only clicked" {
  var desk = desk_with(:select)
  desk.plan.add(:tree, disc(60, 30, 9))
  desk.click(feet(70, 30))
  desk.drag(feet(60, 30), feet(62, 30))
  expect desk.shapes()[0] == box(30, 10, 90, 50) and desk.shapes()[4] == disc(62, 30, 9)
  desk.plan.add(:bed, box(59, 27, 65, 33))
  desk.click(feet(60, 28))
  desk.click(feet(62, 30))
  expect desk.editor.selection == [5]
}

test "a strip gains a corner from the handle on its rim" {
  var desk = desk_with(:select)
  desk.plan.add(:bed, Shape { corners: [feet(60, 40), feet(80, 40)], radius: 24 })
  desk.click(feet(70, 40))
  desk.drag(feet(70, 38), feet(70, 30))
  expect desk.shapes()[4].corners == [feet(60, 40), feet(70, 30), feet(80, 40)]
}

test "a fence keeps its thickness when an end is moved, and its ends can't meet" {
  var desk = desk_with(:select)
  desk.plan.add(:fence, Shape { corners: [feet(60, 20), feet(70, 20)], radius: 5 })
  desk.click(feet(65, 20))
  desk.drag(feet(70, 20), feet(70, 30))
  desk.drag(feet(70, 30), feet(60, 20))
  expect desk.shapes()[4] == Shape { corners: [feet(60, 20), feet(70, 30)], radius: 5 }
}

test "a corner's drag comes to nothing if another tab has reshaped the thing" {
  var desk = desk_with(:select)
  desk.click(feet(70, 30))
  desk.editor.press(desk.plan, feet(90, 50), 6.0)
  desk.editor.drag_to(feet(95, 55))
  desk.plan.items[0].shape = box(30, 10, 80, 40)
  desk.release()
  expect desk.shapes()[0] == box(30, 10, 80, 40)
}

test "each tool draws a thing of its own form and size" {
  var desk = desk_with(:select)
  desk.plan.items = []
  for kind in Kind.all {
    desk.editor = Editor { tool: :draw(kind) }
    desk.drag(feet(60, 20), feet(70, 30))
  }

  area = box(60, 20, 70, 30)
  expect desk.plan.items.map(item => item.kind) == Kind.all
  expect desk.shapes()
    == List.filled(6, area) + [
      Shape { corners: [feet(60, 20), feet(70, 30)], radius: 3 },
      Shape { corners: [feet(67, 30), feet(73, 30)], radius: 6 },
      disc(70, 30, 9),
      disc(70, 30, 3),
      disc(70, 30, 48),
    ]
}

test "a corner can be moved, inserted and removed" {
  var desk = desk_with(:select)
  desk.click(feet(70, 30))
  desk.click(feet(60, 10))
  desk.drag(feet(90, 50), feet(95, 55))
  desk.drag(feet(60, 10), feet(60, 5))
  desk.drag(feet(30, 50), feet(30, 10))
  expect desk.shapes()[0].corners == [feet(30, 10), feet(60, 5), feet(90, 10), feet(95, 55)]
}

test "a drag draws a rectangle, which is then selected" {
  var desk = desk_with(:draw(:bed))
  desk.drag(feet(60, 20), feet(60, 30))
  desk.drag(feet(60, 20), feet(70, 30))
  expect desk.shapes()[4..] == [box(60, 20, 70, 30)]
  expect desk.editor.tool is :select and desk.editor.selection == [5]
}

test "clicks draw an outline, which can't be closed until it has an area" {
  var desk = desk_with(:draw(:bed))
  (a, b, c) = (feet(60, 20), feet(70, 20), feet(70, 30))
  for corner in [a, a, b, b, c, each(a, c)] { desk.click(corner) }
  expect desk.shapes()[4..] == [Shape { corners: [a, b, c] }]
}

test "a fence takes two clicks, and a double click plants one tree" {
  var desk = desk_with(:draw(:fence))
  for corner in [feet(60, 20), feet(60, 20), feet(70, 25)] { desk.click(corner) }
  desk.editor.tool = :draw(:tree)
  for _ in 0..2 { desk.click(feet(80, 40)) }
  expect desk.shapes()[4..]
    == [Shape { corners: [feet(60, 20), feet(70, 25)], radius: 3 }, disc(80, 40, 9)]
}

type Tens = Int where 0 <= it <= 6
type Step = pick(Tool) | press(Tens, Tens, Bool) | drag(Tens, Tens) | release | finish | cancel

test "no order of gestures makes a plan that couldn't be read back" (steps: List<Step>) {
  var desk = desk_with(:select)
  for step in steps {
    match step {
      :pick(tool) => desk.editor = Editor { tool }
      :press(x, y, adds) => desk.editor.press(desk.plan, feet(x * 10, y * 10), 6.0, adds: adds)
      :drag(x, y) => desk.editor.drag_to(feet(x * 10, y * 10))
      :release => desk.release()
      :finish => if desk.editor.finish_outline(desk.plan) is some(next) { desk.plan = next }
      :cancel => desk.editor.cancel()
    }
  }

  expect plan.from_json(json.encode(desk.plan)) == desk.plan
  expect desk.shapes().all(drawn => drawn.has_area())
}

// A thing of any form and size, turned any way, and the place where a person would take it. That's
// near (50, 30), and is the middle of an arm if the thing is an L or a U.
fn thing_and_middle(edit dice: random.Rng) -> (Kind, Shape, Point) {
  wide = F64(4 + dice.below(8) + dice.below(2) * dice.below(40))
  long = max(wide, F64(12 + dice.below(60)))
  arm = [(long, -wide), (long, wide), (-long, wide)]
  forms: List<(Kind, Int, List<(F64, F64)>)> = [
    (:tree, 9, [(0.0, 0.0)]),
    (:sign, 6, [(-long, 0.0), (long, 0.0)]),
    (:fence, 3, [(-long, 0.0), (long, 0.0)]),
    (:bank, 1 + dice.below(54), [(-long, 0.0), (long, 0.0)]),
    (:lawn, 0, arm + [(-long, -wide)]),
    (:bed, dice.below(2) * 24, arm + [(-long, -wide)]),
    (:pond, dice.below(2) * 24, [(-long, -wide), (long, -wide), (0.0, 2.0 * wide)]),
    (
      :building,
      0,
      arm + [
        (-long, 2.0 * long + wide),
        (-long - 2.0 * wide, 2.0 * long + wide),
        (-long - 2.0 * wide, -wide),
      ],
    ),
    (
      :bed,
      0,
      [
        (-long, wide), (-long, 3.0 * wide), (-long - 20.0, 3.0 * wide), (-long - 20.0, -wide),
        (long + 20.0, -wide), (long + 20.0, 3.0 * wide), (long, 3.0 * wide), (long, wide),
      ],
    ),
  ]

  (kind, radius, places) = forms[dice.below(forms.size)]
  heading = direction_of(F64(dice.below(2)) * dice.float() * full_turn)
  middle = Point { x: 600 + dice.below(6), y: 360 + dice.below(6) }
  corners = places.map(((along, aside)) => {
    nearest(vector_of(middle).moved(heading, along).moved(heading.turned_left(), aside))
  })

  (kind, Shape { corners, radius }, middle)
}

fn nearest(place: Vector) -> Point { place.pegs_round()[0].point() else panic("it's on the site") }

// The slack is from a mouse's at the closest zoom to a finger's on the largest site.
test "a drag from a selected thing's middle moves it whole, at any zoom, whatever is near" (
  seed: u32,
) {
  var dice = random.new(seed), plan = two_mower_lawn()
  (kind, shape, middle) = thing_and_middle(edit dice)
  slack = 0.3 * 2000.0.pow(dice.float())
  id = plan.add(kind, shape)
  if dice.chance(0.5) { plan.add(:bank, box(45, 25, 55, 35)) }
  if dice.chance(0.5) {
    plan.add(:post, disc(if kind.is_surface() { 58 } else { 50 }, 30, 3))
  }

  // The pointer misses the very middle by a few pixels.
  miss = min(slack / 4.0, 36.0) * dice.float()
  from = nearest(vector_of(middle).moved(direction_of(dice.float() * full_turn), miss))
  var editor = Editor { selection: [id] }, expected = copy plan
  editor.press(plan, from, slack)
  editor.drag_to(Point { x: from.x + 120, y: from.y - 24 })
  for edit corner in expected.items[2].shape.corners {
    corner = Point { x: corner.x + 120, y: corner.y - 24 }
  }

  expect editor.release(plan, slack) == expected
}

// Its arms are under 8 inches thick, so rounding to whole inches nearly hides the middle of one.
test "a thin, slanted L has a middle in its arm" {
  corners = [(625, 355), (622, 348), (577, 369), (556, 323), (549, 326), (573, 379)]
  shape = Shape { corners: corners.map(((x, y)) => Point { x, y }) }
  expect middles.inches_from_middle(shape, Point { x: 601, y: 362 }) < 2.0
}

test "each handle reshapes its thing, once the map is zoomed in" (seed: u32) {
  var dice = random.new(seed), plan = two_mower_lawn()
  (kind, shape, _) = thing_and_middle(edit dice)
  var editor = Editor { selection: [plan.add(kind, shape)] }
  for handle in picking.handles_of(plan.items[2]) {
    editor.press(plan, handle.at, 0.5)
    expect editor.gesture is :reshaping(taken) and taken.at == handle.at
  }
}
