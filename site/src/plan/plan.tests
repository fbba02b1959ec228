import ./places { Point }
import ./sketches { disc, feet, two_mower_lawn }

test "a new item takes the first name and id that are free" {
  var plan = two_mower_lawn()
  first = plan.add(:tree, disc(40, 20, 9))
  plan.add(:tree, disc(50, 20, 9))
  plan = plan.without([first])
  plan.add(:tree, disc(60, 20, 9))
  expect plan.items.map(item => "{item.id} {item.name}")
    == ["1 Lawn 1", "2 Trailer 1", "4 Tree 2", "3 Tree 1"]
}

test "a plan reads back, unless it's been damaged" {
  text = json.encode(two_mower_lawn())
  expect from_json(text) == two_mower_lawn()
  expect from_json(text.replace(`"id":2`, `"id":1`)) is none
  expect from_json(text.replace(`"width":60`, `"width":0`)) is none
  expect from_json(text.replace(`"width":100`, `"width":19`)) is none
  expect from_json("\{}") is none
}

test "a plan reads back with six mowers, but not with seven, or with two that share an id" {
  var plan = two_mower_lawn()
  for _ in 0..9 { plan.add_mower() }
  expect plan.mowers.size == 6 and from_json(json.encode(plan)) == plan
  plan.mowers.push(Mower { ..plan.mowers[0], id: 7 })
  expect from_json(json.encode(plan)) is none
  plan.mowers = [plan.mowers[0], plan.mowers[0]]
  expect from_json(json.encode(plan)) is none
}

test "a file is refused if something in it has no area, which the page would never draw" {
  var plan = two_mower_lawn()
  plan.add(:fence, Shape { corners: [feet(60, 0), feet(60, 60)], radius: 1 })
  plan.add(:tree, disc(40, 20, 1))
  expect from_json(json.encode(plan)) == plan
  plan.items[each(2, 3)].shape.radius = 0
  expect from_json(json.encode(plan)) is none and not plan.can_be_saved()
}

test "a plan of any size reads back whole, and its site grows only as far as it must" (
  width: Side,
  depth: Side,
  trunks: List<Point>,
) {
  var plan = Plan { ..two_mower_lawn(), width, depth }
  for trunk in trunks { plan.add(:tree, Shape { corners: [trunk], radius: 9 }) }
  read = from_json(json.encode(plan))
  expect read is not none
  found = read else return
  expect Plan { ..found, width, depth } == plan and found.holds_its_items()
  expect found.width == width
    or (found.width > width and not Plan { ..found, width: found.width - 1 }.holds_its_items())
  expect found.depth == depth
    or (found.depth > depth and not Plan { ..found, depth: found.depth - 1 }.holds_its_items())
}

test "a choice reads back, unless its mower isn't in the plan" {
  var plan = two_mower_lawn()
  plan.items[0].cut_with = 2
  expect from_json(json.encode(plan)) == plan
  plan.items[0].cut_with = 3
  expect from_json(json.encode(plan)) is none and not plan.can_be_saved()
}

test "a removed mower's lawns go back to Widest, and a new mower with its id doesn't get them" {
  var plan = two_mower_lawn()
  for kind in [Kind.bank, Kind.lawn] { plan.add(kind, disc(40, 20, 24)) }
  for (at, mower) in [(0, 1), (2, 1), (3, 2)] { plan.items[at].cut_with = mower }
  plan.remove_mower(1)
  plan.add_mower()
  expect plan.mowers.map(mower => mower.id) == [2, 1]
  expect plan.items.map(item => item.cut_with) == [none, none, none, 2]
}
