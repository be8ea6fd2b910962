import ./facts { Example }
import ./samples { Drawn, count, drawn_facts, drawn_group, example, group, integers, two_channels }

// The current audience and its facts, both multiplied by the determinant to clear the fractions.
fn Tableau.scaled(self) -> (Example, Facts) {
  people =
    @people().map(each => Fraction { ..each, numerator: each.numerator.mul(@determinant) }.floor())
  counts = @facts.counts.map(each => Count { ..each, people: each.people.mul(@determinant) })
  (Example { people }, Facts { ..@facts, counts })
}

test "settling finds the cheapest audience that fits" {
  var tableau = Tableau.new(two_channels())
  tableau.set_prices(integers([1, 1, 1, 1]))
  expect tableau.settle() is none
  expect tableau.scaled().0 == example([0, 6, 2, 4])

  tableau.add(count([1], :at_least, 9))
  expect tableau.settle() is none
  expect tableau.scaled().0 == example([0, 9, 5, 1])
}

test "settling gives an audience that fits, or a sum that rules all of them out" (
  drawn: List<Drawn>,
  costs: [u8; 8],
) {
  facts = drawn_facts(drawn)
  var tableau = Tableau.new(facts, greedy_pivots: each(0, 2, 5_000))
  tableau.set_prices(integers(costs.map(cost => Int(cost))))
  if tableau.settle() is some(sum) {
    expect sum.limits(facts, group([]), zero) and sum.total().sign() < 0
  } else {
    (people, scaled_facts) = tableau.scaled()
    expect people.fits(scaled_facts)
  }
}

test "a tableau settles without a count that's removed, whether or not it could before" (
  drawn: List<Drawn>,
  position: u8,
) {
  if drawn.is_empty() { return }

  var facts = drawn_facts(drawn), tableau = Tableau.new(facts)
  _ = tableau.settle()
  tableau.remove(facts.counts.remove(Int(position) % drawn.size))
  expect tableau.facts == facts
  if tableau.settle() is some(sum) {
    expect sum.limits(facts, group([]), zero) and sum.total().sign() < 0
  } else {
    expect tableau.example().fits(facts)
  }
}

// The sum shows that no audience goes further, and the audience that no sum is tighter.
test "the optimum's sum and its audience meet" (drawn: List<Drawn>, members: u8) {
  facts = drawn_facts(drawn + [Drawn { members: members | 0x0f, relation: :at_most, people: 4 }])
  var tableau = Tableau.new(facts, greedy_pivots: each(0, 2, 5_000))
  if tableau.settle() is not none { return }

  sign = each(-1, 1)
  asked = drawn_group(members)
  Optimum { count_weights, times, .. } = tableau.maximize(sign, asked)
  sum = WeightedSum.of(facts.counts, count_weights)
  expect times.sign() == sign and sum.limits(facts, asked, times)

  (people, scaled_facts) = tableau.scaled()
  expect people.fits(scaled_facts)
  expect people.size_of(asked).mul(times) == sum.total().mul(tableau.determinant)
}

test "a tie holds two groups to one size, and has a weight in the limit on a lead" {
  facts = Facts { combinations: 4, counts: [count([1], :at_most, 5), count([2], :at_least, 2)] }
  var tableau = Tableau.new(facts)
  tableau.tie(group([3]), group([1]))
  expect tableau.settle() is none
  expect tableau.maximize_lead(group([3]), group([2])) == :greatest(Optimum {
    count_weights: integers([1, -1]),
    tie_weights: integers([1]),
    times: Integer.from_int(1),
    example: FractionalExample { whole: example([0, 5, 2, 5]), scale: Integer.from_int(1) },
  })
}

test "a lead with no limit comes with people who keep the counts and the ties" {
  var tableau = Tableau.new(Facts { combinations: 4, counts: [count([2], :exactly, 2)] })
  tableau.tie(group([3]), group([1, 2]))
  expect tableau.settle() is none
  expect tableau.maximize_lead(group([3]), group([2])) == :endless(example([0, 1, 0, 1]))
}
