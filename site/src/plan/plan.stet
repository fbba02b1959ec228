// A plan is all that the foreman has entered, and all that's saved.
import json { Json }
import ../mowing/mower { Mower }
import ./item { Item, Kind }
import ./shape { Shape, longest_side_feet }

// Each mower has a color of its own on the map.
pub const most_mowers = 6
const usual_bank_slope = 20

pub type Side = Int where 20 <= it <= longest_side_feet, "A side is from 20 to 1,000 feet."
pub type Visits = Int where 1 <= it <= 365, "A season has from 1 to 365 cuts."
pub type Percent = Int where 10 <= it <= 100, "Enter from 10 to 100 percent."
pub type Pace = Int where 1 <= it <= 1000, "Enter a whole number from 1 to 1,000."
pub type Allowance = Int where 0 <= it <= 1000, "Enter a whole number from 0 to 1,000."

pub data Rates {
  visits: Visits = 28,
  // The part of a mower's time that's spent on new grass, and not on turns and overlap.
  efficiency: Percent = 75,
  hand_square_feet_a_minute: Pace = 60,
  trimmed_feet_a_minute: Pace = 50,
  edged_feet_a_minute: Pace = 80,
  seconds_a_stop: Allowance = 30,
  seconds_a_scrap: Allowance = 60,
  // This is for each 100 square feet of bed, over the whole season.
  bed_care_minutes: Allowance = 10,
}

// The site's sides are in feet. Later items lie on top of earlier ones.
pub data Plan {
  name: Text,
  width: Side,
  depth: Side,
  items: List<Item> = [],
  mowers: List<Mower> = [],
  rates: Rates = Rates {},
}

pub Plan is Json

// Reads a plan that was saved or sent, or gives none if the text isn't one.
pub fn from_json(text: Str) -> Plan? {
  plan = try json.try_decode<Plan>(text)
  has_good_ids = are_distinct(plan.items.map(item => item.id))
    and are_distinct(plan.mowers.map(mower => mower.id))
  if has_good_ids and plan.mowers.size <= most_mowers and plan.holds_its_items() {
    plan
  } else {
    none
  }
}

fn are_distinct(ids: [Int]) -> Bool { Set.of(ids).size == ids.size }

pub fn Plan.holds(self, shape: Shape) -> Bool {
  shape.corners.all(corner => corner.x <= @width * 12 and corner.y <= @depth * 12)
}

pub fn Plan.holds_its_items(self) -> Bool { @items.all(item => @holds(item.shape)) }

pub fn Plan.item(self, id: Int) -> Item? { @items.first_where(item => item.id == id) }

// Adds an item with a name such as "Tree 4", and returns its id.
pub fn Plan.add(edit self, kind: Kind, shape: Shape) -> ignorable Int {
  id = first_free(number => @items.any(item => item.id == number))
  ordinal = first_free(number => @items.any(item => item.name == "{kind.label} {number}"))
  slope = if kind is :bank { usual_bank_slope } else { 0 }
  @items.push(Item { id, kind, name: "{kind.label} {ordinal}", shape, slope })
  id
}

pub fn Plan.add_mower(edit self) {
  if @mowers.size >= most_mowers { return }
  id = first_free(number => @mowers.any(mower => mower.id == number))
  @mowers.push(Mower { id, name: "Mower {id}", width: 48, speed: 4.5, slope_limit: 20 })
}

pub fn Plan.without(self, ids: [Int]) -> Plan {
  Plan { ..self, items: @items.filter(item => not ids.has(item.id)) }
}

fn first_free(is_taken: fn(Int) -> Bool) -> Int {
  var number = 1
  while is_taken(number) { number += 1 }
  number
}
