import ./facts { FractionalExample }
import ./samples { count, example, group, triangle, two_channels }

fn bound(facts: Facts, members: [Int], side: Side) -> Int? {
  var tableau = Tableau.new(facts)
  expect tableau.settle() is none
  find_bound(facts, tableau, group(members), side).people.to_int()
}

test "two channels reach between their sum less the overlap, and their sum" {
  expect bound(two_channels(), [1, 2, 3], :lower) == 12
  expect bound(two_channels(), [1, 2, 3], :upper) == 16
  expect bound(two_channels(), [2], :lower) == 2
  expect bound(two_channels(), [], :upper) == 0
}

test "a bound of four and a half is rounded inward" {
  expect bound(triangle(:at_most, 3), [1, 2, 4], :upper) == 4
  expect bound(triangle(:at_least, 3), [1, 2, 4], :lower) == 5
}

test "a sum for the wrong side or the wrong group gives no bound" {
  var tableau = Tableau.new(two_channels())
  expect tableau.settle() is none
  optimum = tableau.maximize(1, group([2]))
  expect checked_bound(two_channels(), group([2]), :upper, optimum) is not none
  expect checked_bound(two_channels(), group([2]), :lower, optimum) is none
  expect checked_bound(two_channels(), group([1]), :upper, optimum) is none
}

test "a sum that's true but isn't the tightest gives no bound" {
  // The empty sum shows that the reach is at least 0. Each audience misses 0 or breaks a count.
  (people, scale) = each(([0, 6, 2, 4], 1), ([0, 0, 0, 0], 1), ([0, 0, 0, 0], 0))
  loose = Optimum {
    count_weights: [zero, zero, zero],
    tie_weights: [],
    times: Integer.from_int(-1),
    example: FractionalExample { whole: example(people), scale: Integer.from_int(scale) },
  }

  expect WeightedSum { terms: [] }.limits(two_channels(), group([1, 2, 3]), loose.times)
  expect checked_bound(two_channels(), group([1, 2, 3]), :lower, loose) is none
}

test "a combination that no count caps leaves its group unlimited" {
  expect uncapped_combination(two_channels(), group([0, 1])) == 0
  expect uncapped_combination(two_channels(), group([1, 2, 3])) is none

  floor = Facts { combinations: 2, counts: [count([1], :at_least, 3)] }
  expect uncapped_combination(floor, group([1])) == 1
}
