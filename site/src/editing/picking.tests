import ../plan/shape { Shape }
import ../plan/sketches { box, disc, feet, fence, two_mower_lawn, with_things }
import ./joining

test "the pointer picks what shows on top, and may just miss a small thing" {
  var plan = two_mower_lawn()
  plan.add(:post, disc(45, 25, 3))
  plan.add(:bed, box(40, 20, 50, 30))
  plan.add(:paving, box(35, 15, 55, 35))
  names = [46, 47, 52, 60, 95].map(x => item_at(plan, feet(x, 25), 10.0)?.name else "")
  expect names == ["Post 1", "Bed 1", "Paving 1", "Lawn 1", ""]
  expect items_inside(plan, box(38, 10, 60, 40).bounds()) == [3, 4]
}

test "of two small things or two handles in reach, the pointer picks the nearer" {
  var plan = two_mower_lawn()
  for x in [40, 43] { plan.add(:post, disc(x, 25, 3)) }
  expect [41, 42].map(x => item_at(plan, feet(x, 25), 36.0)?.name else "") == ["Post 1", "Post 2"]
  expect handle_at(plan.items[0], feet(40, 10), 300.0)?.at == feet(30, 10)
}

// The bed has the id 3, and the post 4. The lawn's middle is at (60, 30).
test "a press takes a handle, then a selected thing's middle, then a thing, and else a box" {
  plan = with_things(two_mower_lawn(), [(:bed, box(40, 20, 50, 30)), (:post, disc(45, 25, 3))])
  expect grip_at(plan, [3], feet(40, 20), 6.0, false, 0.0) is :handle(Handle { id: 3, .. })
  expect grip_at(plan, [3, 2], feet(40, 20), 6.0, false, 0.0) == :things([3, 2], 3)
  expect grip_at(plan, [3], feet(45, 25), 6.0, false, 0.0) == :things([3], 4)
  expect grip_at(plan, [2], feet(45, 25), 6.0, false, 0.0) == :things([4], 4)
  expect grip_at(plan, [2], feet(60, 30), 6.0, false, 0.0) == :box(1)
  expect grip_at(plan, [3], feet(40, 20), 6.0, true, 0.0) == :box(3)
}

test "between a lawn and paving, the pointer picks the later" {
  var plan = two_mower_lawn()
  plan.add(:paving, box(35, 15, 55, 35))
  plan.add(:lawn, box(40, 20, 50, 30))
  expect [37, 45].map(x => item_at(plan, feet(x, 25), 1.0)?.name else "") == ["Paving 1", "Lawn 2"]
}

test "the handles round a joined tree are thinned, and only those that show can be picked up" {
  var plan = two_mower_lawn()
  ids = [plan.add(:bed, box(50, 20, 70, 40)), plan.add(:tree, disc(76, 30, 9))]
  bed = joining.joined(plan, ids)?.items.last() else panic("they join")
  shown = shown_handles(bed, 45.0)
  expect shown.all(a => shown.all(b => a == b or a.at.distance_to(b.at) >= 45.0))
  expect box(50, 20, 70, 40).corners.all(corner => shown.any(handle => handle.at == corner))
  for handle in handles_of(bed) {
    expect handle_at(bed, handle.at, 45.0, spacing: 45.0) is some(picked) and shown.has(picked)
  }

  expect Set.of(shown_handles(bed, 0.0)) == Set.of(handles_of(bed))
}

test "a small rectangle, a short fence and a lone bend keep all their handles" {
  var plan = two_mower_lawn()
  plan.add(:bed, box(50, 20, 51, 21))
  plan.add(:fence, fence(feet(60, 20), feet(61, 20)))
  plan.add(:bed, Shape { corners: [feet(40, 20), feet(45, 19), feet(50, 20), feet(45, 30)] })
  expect plan.items[2..].map(item => shown_handles(item, 500.0).size) == [8, 2, 8]
}
