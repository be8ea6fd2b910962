// Weighted sums of counts, and the check that one of them proves something.
//
// Multiply each count by a weight, and add them up. That counts each person some number of times,
// which depends only on the combination that they saw. If it counts everyone in a group at least
// `times` times, and nobody else fewer than 0 times, then `times` times the group's size is at most
// the sum. A negative `times` makes that a lower bound. With 0, a negative sum is a contradiction.
import big { Integer }
import ./facts { Audience, Count, Facts, FractionalAudience, Group, Relation, zero }

pub data Term { weight: Integer, count: Count }
pub data WeightedSum { terms: List<Term> }

// Gives each count the weight at its position, and leaves out those whose weight is 0.
pub fn WeightedSum.of(counts: [Count], weights: [Integer]) -> WeightedSum {
  require counts.size == weights.size

  var terms = List<Term>()
  for at, weight in weights {
    if not weight.is_zero() { terms.push(Term { weight, count: counts[at] }) }
  }

  WeightedSum { terms }
}

// Says whether a count stays an upper limit when it's multiplied by a weight with this sign.
table allows_sign(relation: Relation, sign: Int) -> Bool {
  :exactly  | _ => true
  :at_most  | _ => sign >= 0
  :at_least | _ => sign <= 0
}

pub spec fn WeightedSum.value(self) -> Int {
  @terms.sum(term => term.weight.value() * term.count.people.value())
}

pub fn WeightedSum.total(self) -> Integer {
  claim result.value() == @value()

  var total = zero
  for term in @terms { total = total.add(term.weight.mul(term.count.people)) }

  total
}

pub spec fn Term.weight_at(self, combination: Int) -> Int {
  if @count.group.includes(combination) { @weight.value() } else { 0 }
}

pub spec fn WeightedSum.weight_at(self, combination: Int) -> Int {
  @terms.sum(term => term.weight_at(combination))
}

// Returns how many times the sum counts a person who saw this combination.
pub fn WeightedSum.times_counted(self, combination: Size) -> Integer {
  claim result.value() == @weight_at(combination)

  var times = zero
  for term in @terms {
    if term.count.group.has(combination) { times = times.add(term.weight) }
  }

  times
}

// The argument at the top of this file, which a reader of the report can follow by hand.
pub spec fn WeightedSum.covers(self, facts: Facts, group: Group, times: Int) -> Bool {
  @is_upper_limit(facts) and every at in 0..facts.combinations {
    @weight_at(at) >= if group.includes(at) { times } else { 0 }
  }
}

pub spec fn WeightedSum.is_upper_limit(self, facts: Facts) -> Bool {
  every term in @terms { facts.counts.has(term.count) and term.is_upper_limit() }
}

spec fn Term.is_upper_limit(self) -> Bool {
  match @count.relation {
    :exactly => true
    :at_most => @weight.value() >= 0
    :at_least => @weight.value() <= 0
  }
}

// Checks that each term is one of the counts, and has a sign that keeps it an upper limit.
pub fn WeightedSum.uses_only(self, facts: Facts) -> Bool {
  claim result == @is_upper_limit(facts)

  for term in @terms {
    if not facts.counts.has(term.count) { return false }
    if not allows_sign(term.count.relation, term.weight.compare(zero)) { return false }
  }

  true
}

// Checks that `times` times the group's size can't be more than the sum's total.
pub fn WeightedSum.limits(self, facts: Facts, group: Group, times: Integer) -> Bool {
  claim result == @covers(facts, group, times.value())
  claim if result {
    every audience: Audience {
      if audience.fits(facts) { times.value() * audience.size_of(group) <= @value() }
    }
  } by {
    prove every audience: Audience {
      if audience.fits(facts) { times.value() * audience.size_of(group) <= @value() }
    } by {
      covering_sum_is_a_limit(self, facts, group, times.value(), FractionalAudience {
        whole: audience,
        scale: 1,
      })
    }
  }

  if not @uses_only(facts) { return false }
  for combination in 0..facts.combinations {
    needed = if group.has(combination) { times } else { zero }
    if @times_counted(combination).compare(needed) < 0 { return false }
  }

  true
}

// The sum's total with each count's number replaced by its group's size in the audience.
pub spec fn WeightedSum.value_in(self, audience: Audience) -> Int {
  @terms.sum(term => term.weight.value() * audience.size_of(term.count.group))
}

// Adding up the weighted groups is the same as adding up each person's weight.
pub proof fn by_counts_or_by_people(sum: WeightedSum, audience: Audience) {
  decreases sum.terms.size
  claim sum.terms.sum(term => term.weight.value() * audience.size_of(term.count.group))
    == range_list(0, audience.people.size).sum(at => audience.people[at] * sum.weight_at(at))

  if sum.terms.last() is some(last) {
    rest = WeightedSum { terms: sum.terms[..sum.terms.size - 1] }
    combinations = range_list(0, audience.people.size)
    by_counts_or_by_people(rest, audience)
    sum_scaled(
      combinations,
      last.weight.value(),
      at => if last.count.group.includes(at) { audience.people[at] } else { 0 },
      at => audience.people[at] * last.weight_at(at),
    )
    prove every at in combinations { sum.weight_at(at) == rest.weight_at(at) + last.weight_at(at) }
    prove combinations.sum(at => audience.people[at] * sum.weight_at(at))
      == combinations.sum(at => audience.people[at] * rest.weight_at(at))
        + combinations.sum(at => audience.people[at] * last.weight_at(at))
  }
}

// A sum limits fractions of people just as it does whole ones.
pub proof fn covering_sum_is_a_limit(
  sum: WeightedSum,
  facts: Facts,
  group: Group,
  times: Int,
  fractional: FractionalAudience,
) {
  require sum.covers(facts, group, times), fractional.fits(facts)
  claim times * fractional.whole.size_of(group) <= fractional.scale * sum.value()

  audience = fractional.whole
  combinations = range_list(0, audience.people.size)
  sum_scaled(
    combinations,
    times,
    at => if group.includes(at) { audience.people[at] } else { 0 },
    at => if group.includes(at) { audience.people[at] * times } else { 0 },
  )
  sum_le(
    combinations,
    at => if group.includes(at) { audience.people[at] * times } else { 0 },
    at => audience.people[at] * sum.weight_at(at),
  )
  by_counts_or_by_people(sum, audience)
  value_is_a_limit(sum, facts, fractional)
}

pub proof fn value_is_a_limit(sum: WeightedSum, facts: Facts, fractional: FractionalAudience) {
  require sum.is_upper_limit(facts), fractional.meets_all(facts)
  claim sum.value_in(fractional.whole) <= fractional.scale * sum.value()

  audience = fractional.whole
  sum_le(
    sum.terms,
    term => term.weight.value() * audience.size_of(term.count.group),
    term => term.weight.value() * (fractional.scale * term.count.people.value()),
  )
  sum_scaled(
    sum.terms,
    fractional.scale,
    term => term.weight.value() * term.count.people.value(),
    term => term.weight.value() * (fractional.scale * term.count.people.value()),
  )
}

// The sum counts nobody fewer than 0 times, and yet its total is negative.
pub spec fn WeightedSum.contradicts(self, facts: Facts) -> Bool {
  @covers(facts, Group { members: [] }, 0) and @value() < 0
}

pub proof fn no_sum_contradicts(facts: Facts) {
  require facts.allows_fractions()
  claim every sum: WeightedSum { not sum.contradicts(facts) }

  prove every sum: WeightedSum {
    every fractional: FractionalAudience {
      if fractional.fits(facts) { not sum.contradicts(facts) }
    }
  } by {
    if sum.contradicts(facts) {
      covering_sum_is_a_limit(sum, facts, Group { members: [] }, 0, fractional)
    }
  }
}

spec fn WeightedSum.counts_in_multiples(self, facts: Facts, modulus: Int) -> Bool {
  modulus > 0
    and (every term in @terms {
      facts.counts.has(term.count) and term.count.relation is :exactly
    })
    and every at in 0..facts.combinations { @weight_at(at) == modulus * (@weight_at(at) / modulus) }
}

fn is_multiple(number: Integer, modulus: Int) -> Bool {
  require modulus > 0
  claim result == (number.value() == modulus * (number.value() / modulus))

  division = number.div_rem_floor(Integer.from_int(modulus)) else panic("the modulus isn't 0")
  division.remainder.compare(zero) == 0
}

// The sum counts each person a multiple of `modulus` times, and yet its total isn't one.
pub spec fn WeightedSum.contradicts_by_remainder(self, facts: Facts, modulus: Int) -> Bool {
  @counts_in_multiples(facts, modulus) and @value() != modulus * (@value() / modulus)
}

pub fn WeightedSum.leaves_remainder(self, facts: Facts, modulus: Int) -> Bool {
  claim result == @contradicts_by_remainder(facts, modulus)
  claim if result { facts.is_impossible() }

  if modulus <= 0 or is_multiple(@total(), modulus) { return false }
  for term in @terms {
    if not facts.counts.has(term.count) or term.count.relation is not :exactly { return false }
  }

  for combination in 0..facts.combinations {
    if not is_multiple(@times_counted(combination), modulus) { return false }
  }

  prove every audience: Audience {
    if audience.fits(facts) { @value() == modulus * (@value() / modulus) }
  } by {
    multiples_add_up(self, facts, modulus, audience)
  }

  true
}

proof fn multiples_add_up(sum: WeightedSum, facts: Facts, modulus: Int, audience: Audience) {
  require sum.counts_in_multiples(facts, modulus), audience.fits(facts)
  claim sum.value() == modulus * (sum.value() / modulus)

  combinations = range_list(0, audience.people.size)
  by_counts_or_by_people(sum, audience)
  sum_same(
    sum.terms,
    term => term.weight.value() * audience.size_of(term.count.group),
    term => term.weight.value() * term.count.people.value(),
  )
  sum_scaled(
    combinations,
    modulus,
    at => audience.people[at] * (sum.weight_at(at) / modulus),
    at => audience.people[at] * sum.weight_at(at),
  )
}
