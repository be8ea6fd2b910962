import ./samples { count, group, two_channels, weighted }

// The question is the reach of two channels, and the unknown is their overlap.
fn proves(upper: [Int], lower: [Int], unknown: Int, measured: [Int] = [3]) -> Bool {
  sums = SumPair {
    upper: weighted(two_channels().counts, upper),
    lower: weighted(two_channels().counts, lower),
    unknowns: weighted([count([3], :exactly, 0)], [unknown]),
  }

  study = Study { name: "study", groups: [group(measured)] }
  sums.limits(two_channels(), group([1, 2, 3]), study, Integer.from_int(1))
}

test "two totals less their unknown overlap limit the reach from both sides" {
  expect proves([1, 1, 0], [-1, -1, 0], -1)
}

test "the unknown has to suit both sums" {
  expect not proves([1, 1, 0], [-1, -1, 0], 0)
  expect not proves([1, 1, 0], [-1, -1, 0], -2)
}

test "neither sum can use an inequality backward" {
  expect not proves([1, 1, -1], [-1, -1, 1], 0)
  expect not proves([1, 1, 1], [-1, -1, -1], -2)
}

test "an unknown has to be one that the study measures" {
  expect not proves([1, 1, 0], [-1, -1, 0], -1, measured: [1])
}
