import ./yards { machine, yard }

// From the left, it has an open lawn, a bank, a lawn behind a 12-inch gate and a sealed strip.
fn garden() -> Ground {
  yard([
    "______..//#....#.",
    "______..//.....#.",
    "___T__..//.....#.",
    "______..//.....#.",
    "______..//.....#.",
  ])
}

fn counts(mowers: [Mower]) -> List<Int> {
  shares = share_out(garden(), mowers, [])
  shares.by_mower.map(share => share.count()) + [shares.by_hand.count()]
}

test "the widest mower picks first, wherever it's listed" {
  expect counts([machine(12, slope_limit: 25), machine(15)]) == [34, 10, 5]
  expect counts([machine(15, slope_limit: 25), machine(12, slope_limit: 25)]) == [20, 24, 5]
}

test "between mowers of one width, the faster picks first, and then the first listed" {
  expect counts([machine(15), machine(15, speed: 4.0)]) == [0, 10, 39]
  expect counts([machine(15), machine(15)]) == [10, 0, 39]
}

test "with no mowers, it's all cut by hand" { expect counts([]) == [49] }
