// The fewest and the most people that a group can have, each with the sum that proves it.
import big { Integer }
import ./facts { Audience, Facts, FractionalAudience, Group, zero }
import ./simplex { Optimum, Tableau }
import ./sums { WeightedSum }

pub table Side | sign: Int {
  lower        | -1
  upper        | 1
}

// The exact bound is the sum's total over `times`, and `people` is that rounded inward.
pub data Bound { people: Integer, sum: WeightedSum, times: Integer }

// No audience that fits the facts is outside the bound.
pub spec fn Bound.holds(self, facts: Facts, group: Group, side: Side) -> Bool {
  every audience: Audience {
    if audience.fits(facts) {
      match side {
        :lower => audience.size_of(group) >= @people.value()
        :upper => audience.size_of(group) <= @people.value()
      }
    }
  }
}

// The sum is a proof, and the bound is the nearest whole number on the inside of it.
pub spec fn Bound.follows_from_its_sum(self, facts: Facts, group: Group, side: Side) -> Bool {
  times = @times.value()
  people = @people.value()
  @sum.covers(facts, group, times) and match side {
    :lower => times < 0 and times * people <= @sum.value() < times * (people - 1)
    :upper => times > 0 and times * people <= @sum.value() < times * (people + 1)
  }
}

// Any sum of the counts, with fractions for weights: each is `sum`'s weight over `times`.
pub spec data Rival { sum: WeightedSum, times: Int }

// No other sum for this side of the group gives a tighter bound, even before it's rounded.
pub spec fn Bound.is_tightest(self, facts: Facts, group: Group, side: Side) -> Bool {
  every rival: Rival {
    if rival.sum.covers(facts, group, rival.times) {
      // Each compares the rival's total over its `times` with this one's.
      match side {
        :lower => if rival.times < 0 {
          rival.sum.value() * @times.value() <= @sum.value() * rival.times
        }
        :upper => if rival.times > 0 {
          rival.sum.value() * @times.value() >= @sum.value() * rival.times
        }
      }
    }
  }
}

// The audience fits, and its group has just the size that the bound has before it's rounded.
pub spec fn Bound.is_met_by(
  self,
  facts: Facts,
  group: Group,
  fractional: FractionalAudience,
) -> Bool {
  fractional.fits(facts)
    and @times.value() * fractional.whole.size_of(group) == fractional.scale * @sum.value()
}

pub spec fn Bound.is_met(self, facts: Facts, group: Group) -> Bool {
  any fractional: FractionalAudience { @is_met_by(facts, group, fractional) }
}

pub spec fn Bound.is_right(self, facts: Facts, group: Group, side: Side) -> Bool {
  @holds(facts, group, side)
    and @follows_from_its_sum(facts, group, side)
    and @is_tightest(facts, group, side)
    and @is_met(facts, group)
}

// Every sum has to allow for an audience that's right at the bound, even one with fractions.
proof fn met_bound_is_tightest(
  bound: Bound,
  facts: Facts,
  group: Group,
  side: Side,
  met_by: FractionalAudience,
) {
  require bound.times.value() * side.sign > 0, bound.is_met_by(facts, group, met_by)
  claim bound.is_tightest(facts, group, side)

  prove every rival: Rival {
    if rival.sum.covers(facts, group, rival.times) {
      side.sign * (rival.sum.value() * bound.times.value())
        >= side.sign * (bound.sum.value() * rival.times)
    }
  } by {
    sums.covering_sum_is_a_limit(rival.sum, facts, group, rival.times, met_by)
  }
}

// Checks the solver's sum, and rounds it. Returns none if it doesn't bound this side of the group,
// or if the solver's audience doesn't show that it's the tightest.
fn checked_bound(facts: Facts, group: Group, side: Side, optimum: Optimum) -> Bound? {
  claim if result is some(bound) { bound.holds(facts, group, side) }
  claim if result is some(bound) { bound.follows_from_its_sum(facts, group, side) }
  claim if result is some(bound) { bound.is_tightest(facts, group, side) }
  claim if result is some(bound) { bound.is_met(facts, group) }

  divisor = optimum.times.mul_int(side.sign)
  if divisor.compare(zero) <= 0 { return none }

  sum = WeightedSum.of(facts.counts, optimum.count_weights)
  if not sum.limits(facts, group, optimum.times) { return none }

  total = sum.total()
  example = optimum.example
  if not example.fits(facts) { return none }
  if optimum.times.mul(example.whole.size_of(group)).compare(example.scale.mul(total)) != 0 {
    return none
  }

  division = try total.div_rem_floor(divisor)
  bound = Bound { people: division.quotient.mul_int(side.sign), sum, times: optimum.times }
  proof met_bound_is_tightest(bound, facts, group, side, example.audience())
  bound
}

// `settled` is a tableau of the facts. An upper bound needs a group with no uncapped combination.
pub fn find_bound(facts: Facts, take settled: Tableau, group: Group, side: Side) -> Bound {
  claim result.holds(facts, group, side)
  claim result.follows_from_its_sum(facts, group, side)
  claim result.is_tightest(facts, group, side)
  claim result.is_met(facts, group)

  optimum = settled.maximize(side.sign, group)
  checked_bound(facts, group, side, optimum)
    else panic("the solver's sum proves the tightest bound")
}

// The combination is in the group, and adding people to it can't break any count.
pub spec fn is_uncapped(facts: Facts, group: Group, combination: Int) -> Bool {
  0 <= combination < facts.combinations
    and group.includes(combination)
    and every count in facts.counts {
      count.relation is :at_least or not count.group.includes(combination)
    }
}

pub spec data Limit { people: Int }

// If any audience fits, then for any number at all, one fits that has more than that in the group.
pub spec fn is_unbounded(facts: Facts, group: Group) -> Bool {
  facts.is_impossible() or every limit: Limit {
    any audience: Audience {
      audience.fits(facts) and audience.size_of(group) > limit.people
    }
  }
}

// No sum of the counts gives the group an upper bound.
pub spec fn has_no_upper_sum(facts: Facts, group: Group) -> Bool {
  every rival: Rival {
    if rival.times > 0 { not rival.sum.covers(facts, group, rival.times) }
  }
}

proof fn uncapped_is_unbounded(facts: Facts, group: Group, combination: Int) {
  require is_uncapped(facts, group, combination)
  claim is_unbounded(facts, group)
  claim has_no_upper_sum(facts, group)

  prove every audience: Audience {
    every limit: Limit {
      if audience.fits(facts) {
        any larger: Audience { larger.fits(facts) and larger.size_of(group) > limit.people }
      }
    }
  } by {
    can_grow_past(audience, facts, group, combination, limit)
  }
}

proof fn can_grow_past(
  audience: Audience,
  facts: Facts,
  group: Group,
  combination: Int,
  limit: Limit,
) {
  require is_uncapped(facts, group, combination), audience.fits(facts)
  claim any larger: Audience { larger.fits(facts) and larger.size_of(group) > limit.people }

  added = max(limit.people - audience.size_of(group) + 1, 0)
  grown = with_more(audience, combination, added)
  size_with_more(audience, combination, added, group)

  // Only `>=` counts include the people who were added, and those still hold.
  prove every count in facts.counts { grown.meets(count) } by {
    size_with_more(audience, combination, added, count.group)
  }
}

spec fn with_more(audience: Audience, combination: Int, added: Int) -> Audience {
  require 0 <= combination < audience.people.size

  Audience {
    people: audience.people.with_item_at(combination, audience.people[combination] + added),
  }
}

proof fn size_with_more(audience: Audience, combination: Int, added: Int, group: Group) {
  require 0 <= combination < audience.people.size
  claim with_more(audience, combination, added).size_of(group)
    == audience.size_of(group) + if group.includes(combination) { added } else { 0 }
}

// Finds a combination that leaves the group with no upper bound.
pub fn uncapped_combination(facts: Facts, group: Group) -> Size? {
  claim match result {
    some(combination) => is_uncapped(facts, group, combination)
      and is_unbounded(facts, group)
      and has_no_upper_sum(facts, group)
    none => every combination in 0..facts.combinations {
      not is_uncapped(facts, group, combination)
    }
  }

  for combination in 0..facts.combinations {
    is_capped =
      facts.counts.any(count => count.relation is not :at_least and count.group.has(combination))
    if group.has(combination) and not is_capped {
      proof uncapped_is_unbounded(facts, group, combination)
      return combination
    }
  }

  none
}
