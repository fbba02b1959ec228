// Turns the work of one visit into the season's labor. Each job is rounded to a whole minute before
// any are added up, so that the figures on the page add up too.
import ../mowing/mower { Mower }
import ../plan/plan { Rates }
import ./edges { tenths_per_foot }
import ./work { Work, patches_per_square_foot }

// Minutes over the whole season. `mowing` is in the same order as the list of mowers.
pub data Labor {
  mowing: List<Int>,
  hand_cutting: Int,
  trimming: Int,
  edging: Int,
  stops: Int,
  scraps: Int,
  bed_care: Int,
}

// How many more minutes one plan takes than another. `by_hand` is a part of `total`.
pub data Change { total: Int, by_hand: Int }

pub fn Labor.by_hand(self) -> Int { @hand_cutting + @trimming + @edging + @stops }

pub fn Labor.total(self) -> Int { @mowing.sum() + @by_hand() + @scraps + @bed_care }

pub fn Labor.change_from(self, before: Labor) -> Change {
  Change { total: @total() - before.total(), by_hand: @by_hand() - before.by_hand() }
}

// Whether `whole` is the nearest whole number to `amount` ÷ `divisor`. A half goes up.
spec fn is_nearest(whole: Int, amount: Int, divisor: Int) -> Bool {
  -divisor < 2 * (whole * divisor - amount) <= divisor
}

pub fn season_of(visit: Work, mowers: [Mower], rates: Rates) -> Labor {
  // A patch is 9 of a square foot's 144 square inches, and a length is in tenths of an inch.
  spec cuts = rates.visits
  claim is_nearest(
    result.hand_cutting,
    cuts * visit.hand_area * 9,
    144 * rates.hand_square_feet_a_minute,
  )
  claim is_nearest(result.trimming, cuts * visit.trimmed_length, 120 * rates.trimmed_feet_a_minute)
  claim is_nearest(result.edging, cuts * visit.edged_length, 120 * rates.edged_feet_a_minute)
  claim is_nearest(result.stops, cuts * visit.stops * rates.seconds_a_stop, 60)
  claim is_nearest(result.scraps, cuts * visit.scraps * rates.seconds_a_scrap, 60)
  claim is_nearest(result.bed_care, visit.bed_area * 9 * rates.bed_care_minutes, 144 * 100)
  claim result.mowing.size == mowers.size and every at, mower in mowers {
    at < visit.mown_areas.size
      and is_mowing_time(result.mowing[at], visit.mown_areas[at], mower, rates)
  }

  visits = rates.visits
  Labor {
    mowing: List.filled_by(
      mowers.size,
      at => mowing_minutes(visit.mown_areas[at], mowers[at], rates),
    ),
    hand_cutting: rounded(
      visits * visit.hand_area,
      patches_per_square_foot * rates.hand_square_feet_a_minute,
    ),
    trimming: rounded(visits * visit.trimmed_length, tenths_per_foot * rates.trimmed_feet_a_minute),
    edging: rounded(visits * visit.edged_length, tenths_per_foot * rates.edged_feet_a_minute),
    stops: rounded(visits * visit.stops * rates.seconds_a_stop, 60),
    scraps: rounded(visits * visit.scraps * rates.seconds_a_scrap, 60),
    bed_care: rounded(visit.bed_area * rates.bed_care_minutes, patches_per_square_foot * 100),
  }
}

// A mile is 63,360 inches. The speed is in tenths, and the efficiency is a percentage.
spec fn is_mowing_time(minutes: Int, area: Int, mower: Mower, rates: Rates) -> Bool {
  square_inches_in_1000_hours = mower.width * mower.speed.units * 63_360 * rates.efficiency
  is_nearest(minutes, rates.visits * area * 9 * 60 * 1000, square_inches_in_1000_hours)
}

fn mowing_minutes(area: Int, mower: Mower, rates: Rates) -> Int {
  claim is_mowing_time(result, area, mower, rates)

  // One mile an hour is 88 feet a minute. The scale undoes the inches, the tenths and the percent.
  scaled_square_feet_a_minute = mower.width * mower.speed.units * 88 * rates.efficiency
  scale = 12 * 10 * 100
  rounded(rates.visits * area * scale, patches_per_square_foot * scaled_square_feet_a_minute)
}

// Divides to the nearest whole number.
pub fn rounded(amount: Int, divisor: Int) -> Int {
  require amount >= 0 and divisor > 0
  claim is_nearest(result, amount, divisor)

  (2 * amount + divisor) / (2 * divisor)
}
