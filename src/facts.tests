import ./samples { count, example, group, triangle, two_channels }

test "a group's size adds up its combinations" {
  expect example([100, 7, 3, 3]).size_of(group([1, 3])) == Integer.from_int(10)
  expect example([100, 7, 3, 3]).size_of(group([])).is_zero()
}

test "an example fits only if it meets every count" {
  expect example([0, 10, 6, 0]).fits(two_channels())
  expect example([9, 6, 2, 4]).fits(two_channels())
  expect not example([0, 5, 1, 5]).fits(two_channels())
  expect not example([0, 11, 6, 0]).fits(two_channels())
  expect not example([0, 9, 6, 0]).fits(two_channels())

  floor = Facts { combinations: 2, counts: [count([1], :at_least, 3)] }
  expect example([0, 3]).fits(floor) and not example([0, 2]).fits(floor)
}

test "an example needs one number for each combination, and none below zero" {
  expect not example([0, 11, 7, -1]).fits(two_channels())
  expect not example([0, 10, 6]).fits(two_channels())
}

test "half a person in each of three combinations fits counts that no whole people do" {
  scale = each(-2, 0, 1, 2, 3)
  halves = FractionalExample {
    whole: example([0, 1, 1, 0, 1, 0, 0, 0]),
    scale: Integer.from_int(scale),
  }

  expect halves.fits(triangle(:exactly, 1)) == (scale == 2)
  expect halves.fits(triangle(:at_most, 1)) == (scale >= 2)
  expect halves.fits(triangle(:at_least, 1)) == (1 <= scale <= 2)
}
