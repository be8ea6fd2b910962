// An upper and a lower sum that share a study's unknown results, and the check of such a pair.
//
// Whatever the results are, each sum bounds the question as in sums.stet. The results have the same
// weights in both, so they cancel, and the gap between the two bounds is known in advance.
import big { Integer }
import ./facts { Audience, Facts, FractionalAudience, Group, zero }
import ./studies { Study }
import ./sums { WeightedSum }

// The upper sum is `upper` plus `unknowns`. The lower one is negated, like any lower bound's, so
// it's `lower` less `unknowns`. Those stand for the results, and their numbers are never read.
pub data SumPair { upper: WeightedSum, lower: WeightedSum, unknowns: WeightedSum }

pub spec fn SumPair.value(self) -> Int { @upper.value() + @lower.value() }

// Returns the upper sum less the lower.
pub fn SumPair.total(self) -> Integer {
  claim result.value() == @value()

  @upper.total().add(@lower.total())
}

// The test that a reader of the report can follow by hand.
pub spec fn SumPair.covers(self, facts: Facts, question: Group, study: Study, times: Int) -> Bool {
  @upper.is_upper_limit(facts)
    and @lower.is_upper_limit(facts)
    and (every term in @unknowns.terms { study.groups.has(term.count.group) })
    and every at in 0..facts.combinations {
      needed = if question.includes(at) { times } else { 0 }
      @upper.weight_at(at) + @unknowns.weight_at(at) >= needed
        and @lower.weight_at(at) - @unknowns.weight_at(at) >= -needed
    }
}

// Checks that, after the study, `times` times the question's width can't be more than the total.
pub fn SumPair.limits(self, facts: Facts, question: Group, study: Study, times: Integer) -> Bool {
  claim result == @covers(facts, question, study, times.value())

  if not (@upper.uses_only(facts) and @lower.uses_only(facts)) { return false }
  if not @unknowns.terms.all(term => study.groups.has(term.count.group)) { return false }

  for combination in 0..facts.combinations {
    needed = if question.has(combination) { times } else { zero }
    unknown = @unknowns.times_counted(combination)
    if @upper.times_counted(combination).add(unknown).compare(needed) < 0 { return false }
    if @lower.times_counted(combination).sub(unknown).compare(needed.neg()) < 0 { return false }
  }

  true
}

// Two audiences, which may have fractions of people, with each person shrunk by the same `scale`.
pub spec data Couple { larger: Audience, smaller: Audience, scale: Int }

pub spec fn Couple.difference(self, group: Group) -> Int {
  @larger.size_of(group) - @smaller.size_of(group)
}

// Both meet every count at this scale, and they have the same size in each of the study's groups.
pub spec fn Couple.agrees(self, facts: Facts, study: Study) -> Bool {
  FractionalAudience { whole: @larger, scale: @scale }.meets_all(facts)
    and FractionalAudience { whole: @smaller, scale: @scale }.meets_all(facts)
    and every group in study.groups { @difference(group) == 0 }
}

// With the unknowns added, a sum limits an audience as any other does.
pub proof fn one_side_is_a_limit(
  known: WeightedSum,
  unknowns: WeightedSum,
  sign: Int,
  facts: Facts,
  question: Group,
  times: Int,
  fractional: FractionalAudience,
) {
  require sign == 1 or sign == -1, known.is_upper_limit(facts), fractional.meets_all(facts)
  require every at in 0..facts.combinations {
    known.weight_at(at) + sign * unknowns.weight_at(at)
      >= if question.includes(at) { times } else { 0 }
  }

  claim times * fractional.whole.size_of(question)
    <= fractional.scale * known.value() + sign * unknowns.value_in(fractional.whole)

  audience = fractional.whole
  combinations = range_list(0, audience.people.size)
  sum_scaled(
    combinations,
    times,
    at => if question.includes(at) { audience.people[at] } else { 0 },
    at => if question.includes(at) { audience.people[at] * times } else { 0 },
  )
  sum_scaled(
    combinations,
    sign,
    at => audience.people[at] * unknowns.weight_at(at),
    at => audience.people[at] * (sign * unknowns.weight_at(at)),
  )
  sum_le(
    combinations,
    at => if question.includes(at) { audience.people[at] * times } else { 0 },
    at => audience.people[at] * known.weight_at(at)
      + audience.people[at] * (sign * unknowns.weight_at(at)),
  )
  sums.by_counts_or_by_people(known, audience)
  sums.by_counts_or_by_people(unknowns, audience)  // The results regroup just as the counts do.
  sums.value_is_a_limit(known, facts, fractional)
}

pub proof fn covering_pair_is_a_limit(
  pair: SumPair,
  facts: Facts,
  question: Group,
  study: Study,
  times: Int,
  couple: Couple,
) {
  require pair.covers(facts, question, study, times), couple.agrees(facts, study)
  claim times * couple.difference(question) <= couple.scale * pair.value()

  larger = FractionalAudience { whole: couple.larger, scale: couple.scale }
  smaller = FractionalAudience { whole: couple.smaller, scale: couple.scale }
  one_side_is_a_limit(pair.upper, pair.unknowns, 1, facts, question, times, larger)
  one_side_is_a_limit(pair.lower, pair.unknowns, -1, facts, question, -times, smaller)
  sum_same(
    pair.unknowns.terms,
    term => term.weight.value() * couple.larger.size_of(term.count.group),
    term => term.weight.value() * couple.smaller.size_of(term.count.group),
  )
}
