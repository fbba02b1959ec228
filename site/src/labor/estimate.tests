import ../plan/plan { Rates }
import ../plan/sketches { box, disc, two_mower_lawn }

test "an open lawn is all the rider's" {
  // 5 feet at 440 feet a minute and 75% is 1,650 square feet a minute, and 28 × 2,400 ÷ 1,650 is
  // 40.7.
  labor = estimate(two_mower_lawn()).labor
  expect labor.mowing == [41, 0] and labor.total() == 41
}

test "each job's time is as worked out by hand" {
  var plan = two_mower_lawn()
  plan.add(:building, box(40, 20, 50, 25))
  plan.add(:bed, box(60, 20, 70, 30))
  plan.add(:bank, box(40, 35, 60, 40))
  plan.add(:bank, box(70, 38, 82, 43))
  plan.items[5].slope = 26
  expect estimate(plan).labor == Labor {
    mowing: [35, 8],   // 28 × 2,090 ÷ 1,650, and 28 × 100 ÷ 330.
    hand_cutting: 28,  // 28 × 60 ÷ 60.
    trimming: 17,      // 28 × 30 ÷ 50.
    edging: 14,        // 28 × 40 ÷ 80.
    stops: 28,         // The building and the bed, at half a minute each.
    scraps: 56,        // The two banks, at a minute each.
    bed_care: 10,
  }
}

test "a tree in a bed or on the pavement needs no trimming" {
  var plan = two_mower_lawn()
  plan.add(:bed, box(60, 20, 70, 30))
  before = estimate(plan).labor.by_hand()
  plan.add(:tree, disc(65, 25, 9))
  plan.add(:tree, disc(20, 5, 9))
  expect estimate(plan).labor.by_hand() == before
}

test "the largest site is estimated at the slowest rates" {
  set_time_limit(120s)
  var plan = Plan { name: "", width: 1000, depth: 1000, mowers: two_mower_lawn().mowers[..1] }
  plan.mowers[0].speed = 0.5
  plan.rates = Rates { visits: 365, efficiency: 10, hand_square_feet_a_minute: 1 }
  plan.add(:lawn, box(10, 10, 990, 990))

  // That's 960,400 square feet, which takes a minute each by hand. The rider cuts 22 a minute.
  expect estimate(plan).labor.hand_cutting == 365 * 960_400
  plan.add(:trailer, disc(5, 5, 48))
  expect estimate(plan).labor.total() == 15_933_909
}

test "an empty plan takes no time" {
  expect estimate(Plan { name: "", width: 20, depth: 20 }).labor.total() == 0
}
