// A plan is all that the foreman has entered, and all that's saved.
import json { Json }
import ../limits { Limits }
import ../mowing/mower { Mower }
import ./item { Item, Kind }
import ./picture { Picture }
import ./places { Point, longest_side_feet }
import ./shape { Shape }

// Each mower has a color of its own on the map.
pub const most_mowers = 6
const usual_bank_slope = 20

pub const side_limits = Limits { least: 20, most: longest_side_feet }
pub const visit_limits = Limits { least: 1, most: 365 }
pub const percent_limits = Limits { least: 10, most: 100 }
pub const pace_limits = Limits { least: 1, most: 1000 }
pub const allowance_limits = Limits { least: 0, most: 1000 }

pub type Side = Int where side_limits.least <= it <= side_limits.most
pub type Visits = Int where visit_limits.least <= it <= visit_limits.most
pub type Percent = Int where percent_limits.least <= it <= percent_limits.most
pub type Pace = Int where pace_limits.least <= it <= pace_limits.most
pub type Allowance = Int where allowance_limits.least <= it <= allowance_limits.most

pub data Rates {
  visits: Visits = 28,
  // The part of a mower's time that's spent on new grass, and not on turns and overlap.
  efficiency: Percent = 75,
  hand_square_feet_a_minute: Pace = 60,
  trimmed_feet_a_minute: Pace = 50,
  edged_feet_a_minute: Pace = 80,
  seconds_a_stop: Allowance = 30,
  seconds_a_scrap: Allowance = 60,
  // This is for each 100 square feet of bed, over the whole season.
  bed_care_minutes: Allowance = 10,
}

// The site's sides are in feet. Later items lie on top of earlier ones.
pub data Plan {
  name: Text,
  width: Side,
  depth: Side,
  items: List<Item> = [],
  mowers: List<Mower> = [],
  rates: Rates = Rates {},
  picture: Picture? = none,
}

pub Plan is Json

// Reads a plan that was saved or sent, or gives none if the text isn't one.
pub fn from_json(text: Str) -> Plan? {
  claim if result is some(plan) { plan.is_sound() }

  var plan = try json.try_decode<Plan>(text)

  // The page's first version could save a plan with a corner that's off its site.
  for corner in plan.items.flat_map(item => item.shape.corners) {
    plan.width = max(plan.width, corner.x.ceil_div(12))
    plan.depth = max(plan.depth, corner.y.ceil_div(12))
  }

  if plan.can_be_saved() { plan } else { none }
}

// Only a sound plan is read back, so no edit may make any other.
pub spec fn Plan.is_sound(self) -> Bool {
  (every a, item in @items {
    every b, other in @items { a == b or item.id != other.id }
  })
    and (every a, mower in @mowers {
      every b, other in @mowers { a == b or mower.id != other.id }
    })
    and @mowers.size <= most_mowers
    and (every item in @items { @holds(item.shape) })
    and every item in @items { @offers(item.cut_with) }
}

// Saving and reading both ask this, so that nothing is saved which wouldn't be read.
pub fn Plan.can_be_saved(self) -> Bool {
  claim result == (@is_sound() and @items.all(item => item.shape.has_area()))

  are_distinct(@items.map(item => item.id))
    and are_distinct(@mowers.map(mower => mower.id))
    and @mowers.size <= most_mowers
    and @holds_its_items()
    and @items.all(item => @offers(item.cut_with))
    and @items.all(item => item.shape.has_area())
}

fn are_distinct(ids: [Int]) -> Bool {
  claim result == every later in 0..ids.size {
    every earlier in 0..later { ids[earlier] != ids[later] }
  }

  var seen = Set<Int>()
  for at, id in ids {
    invariant every other: Int { seen.has(other) == ids[..at].has(other) }

    if seen.has(id) { return false }
    seen.add(id)
  }

  true
}

pub fn Plan.far_corner(self) -> Point { Point { x: @width * 12, y: @depth * 12 } }

pub fn Plan.holds(self, shape: Shape) -> Bool {
  shape.corners.all(corner => corner.x <= @width * 12 and corner.y <= @depth * 12)
}

pub fn Plan.holds_its_items(self) -> Bool { @items.all(item => @holds(item.shape)) }

// Whether a lawn may have this choice, which is Widest or one of the plan's mowers.
pub fn Plan.offers(self, cut_with: Int?) -> Bool {
  cut_with is none or @mowers.any(mower => cut_with == mower.id)
}

pub fn Plan.item(self, id: Int) -> Item? { @items.first_where(item => item.id == id) }

// Adds an item with a name such as "Tree 4", and returns its id.
pub fn Plan.add(edit self, kind: Kind, shape: Shape) -> ignorable Int {
  claim self == Plan { ..old self, items: @items }
  claim @items.last() is some(added)
    and @items == old @items + [added]
    and added.id == result
    and added.kind == kind
    and added.shape == shape
    and added.cut_with is none
  claim if old @is_sound() and @holds(shape) { @is_sound() }

  id = first_free(number => @items.any(item => item.id == number))
  ordinal = first_free(number => @items.any(item => item.name == "{kind.label} {number}"))
  slope = if kind is :bank { usual_bank_slope } else { 0 }
  @items.push(Item { id, kind, name: "{kind.label} {ordinal}", shape, slope })
  id
}

pub fn Plan.add_mower(edit self) {
  claim if old @is_sound() { @is_sound() }

  if @mowers.size >= most_mowers { return }
  id = first_free(number => @mowers.any(mower => mower.id == number))
  @mowers.push(Mower { id, name: "Mower {id}", width: 48, speed: 4.5, slope_limit: 20 })
}

// Its lawns go back to Widest, or they'd pass to the next mower that's given its id.
pub fn Plan.remove_mower(edit self, id: Int) {
  claim if old @is_sound() { @is_sound() }
  claim self == Plan { ..old self, items: @items, mowers: @mowers }
  claim @mowers == (old @mowers).filter(mower => mower.id != id)
  claim @items.size == old @items.size and every at, item in old @items {
    @items[at] == if item.cut_with == id { Item { ..item, cut_with: none } } else { item }
  }

  @mowers.retain(mower => mower.id != id)
  for edit item in @items {
    if item.cut_with == id { item.cut_with = none }
  }
}

pub fn Plan.without(self, ids: [Int]) -> Plan {
  claim result == Plan { ..self, items: result.items }
  claim every item: Item {
    result.items.has(item) == (@items.has(item) and not ids.has(item.id))
  }

  claim if @is_sound() { result.is_sound() }

  Plan { ..self, items: @items.filter(item => not ids.has(item.id)) }
}

fn first_free(is_taken: fn(Int) -> Bool) -> Int {
  var number = 1
  while is_taken(number) { number += 1 }
  number
}
