// A promise is kept: whatever a study's results are, the answer that follows is no wider.
//
// Nothing here runs. It joins what's known of a promise to what's known of any later answer.
import ./answers { Answer }
import ./bounds { Bound, Side }
import ./facts { Count, Facts, FractionalAudience, Group }
import ./promises { Promise }
import ./studies { Study }
import ./sum_pairs
import ./sums { WeightedSum }

// They say the same, though perhaps in other words or on other lines.
spec fn is_restated(count: Count, other: Count) -> Bool {
  other.group.members == count.group.members
    and other.relation == count.relation
    and other.people == count.people
}

// `later` has all the counts, and an exact one of any size for each of the study's groups.
spec fn has_results(later: Facts, facts: Facts, study: Study) -> Bool {
  later.combinations == facts.combinations
    and (every count in facts.counts {
      any other in later.counts { is_restated(count, other) }
    })
    and every group in study.groups {
      any count in later.counts {
        count.group.members == group.members and count.relation is :exactly
      }
    }
}

spec fn is_within(answer: Answer, width: Int) -> Bool {
  answer.most is :limited(most)
    and most.bound.people.value() - answer.fewest.bound.people.value() <= width
}

pub spec fn is_kept(promise: Promise, facts: Facts, question: Group, study: Study) -> Bool {
  every later: Facts {
    every answer: Answer {
      if has_results(later, facts, study)
          and answer.question.members == question.members
          and answer.is_right(later) {
        is_within(answer, promise.people.value())
      }
    }
  }
}

pub proof fn proved_promise_is_kept(promise: Promise, facts: Facts, question: Group, study: Study) {
  require promise.follows_from_its_sums(facts, question, study)
  claim is_kept(promise, facts, question, study)

  prove every later: Facts {
    every answer: Answer {
      if has_results(later, facts, study)
          and answer.question.members == question.members
          and answer.is_right(later) {
        is_within(answer, promise.people.value())
      }
    }
  } by {
    answer_is_within(promise, facts, question, study, later, answer)
  }
}

proof fn answer_is_within(
  promise: Promise,
  facts: Facts,
  question: Group,
  study: Study,
  later: Facts,
  answer: Answer,
) {
  require promise.follows_from_its_sums(facts, question, study), has_results(later, facts, study)
  require answer.question.members == question.members, answer.is_right(later)
  claim is_within(answer, promise.people.value())

  match answer.most {
    :unlimited(combination) => {
      // The upper sum counts these people, so some count or result has to limit them.
      sum_le(promise.sums.upper.terms, term => term.weight_at(combination), _ => 0)
      sum_le(promise.sums.unknowns.terms, term => term.weight_at(combination), _ => 0)
    }
    :limited(most) => {
      (upper, lower) = (most.bound.people.value(), answer.fewest.bound.people.value())
      has_audience_at(most.bound, later, answer.question, question, :upper)
      has_audience_at(answer.fewest.bound, later, answer.question, question, :lower)
      prove every high: FractionalAudience {
        every low: FractionalAudience {
          if reaches(high, later, question, :upper, upper)
              and reaches(low, later, question, :lower, lower) {
            upper - lower <= promise.people.value()
          }
        }
      } by {
        sizes_are_within(promise, facts, question, study, later, high, low, upper, lower)
      }
    }
  }
}

// The audience fits, and its group's size is at `people` or further out on this side.
spec fn reaches(
  fractional: FractionalAudience,
  facts: Facts,
  group: Group,
  side: Side,
  people: Int,
) -> Bool {
  fractional.fits(facts) and match side {
    :upper => fractional.whole.size_of(group) >= fractional.scale * people
    :lower => fractional.whole.size_of(group) <= fractional.scale * people
  }
}

proof fn has_audience_at(bound: Bound, facts: Facts, asked: Group, group: Group, side: Side) {
  require asked.members == group.members
  require bound.follows_from_its_sum(facts, asked, side), bound.is_met(facts, asked)
  claim any fractional: FractionalAudience {
    reaches(fractional, facts, group, side, bound.people.value())
  }

  (times, people) = (bound.times.value(), bound.people.value())
  prove every fractional: FractionalAudience {
    if bound.is_met_by(facts, asked, fractional) { reaches(fractional, facts, group, side, people) }
  } by {
    rounding_is_inward(
      times,
      people,
      bound.sum.value(),
      fractional.scale,
      fractional.whole.size_of(group),
    )
  }
}

proof fn rounding_is_inward(times: Int, people: Int, total: Int, scale: Int, size: Int) {
  require scale > 0, times * people <= total, times * size == scale * total
  claim if times > 0 { size >= scale * people }
  claim if times < 0 { size <= scale * people }
}

proof fn still_fits(fractional: FractionalAudience, later: Facts, facts: Facts, study: Study) {
  require has_results(later, facts, study), fractional.fits(later)
  claim fractional.fits(facts)
}

// Two audiences that fit the results agree on the study, so the unknowns cancel between them.
proof fn sizes_are_within(
  promise: Promise,
  facts: Facts,
  question: Group,
  study: Study,
  later: Facts,
  high: FractionalAudience,
  low: FractionalAudience,
  most: Int,
  fewest: Int,
) {
  require promise.follows_from_its_sums(facts, question, study), has_results(later, facts, study)
  require reaches(high, later, question, :upper, most),
    reaches(low, later, question, :lower, fewest)
  claim most - fewest <= promise.people.value()

  (pair, times) = (promise.sums, promise.times.value())
  still_fits(high, later, facts, study)  // Both audiences fit the counts that the sums use.
  still_fits(low, later, facts, study)
  sum_pairs.one_side_is_a_limit(pair.upper, pair.unknowns, 1, facts, question, times, high)
  sum_pairs.one_side_is_a_limit(pair.lower, pair.unknowns, -1, facts, question, -times, low)
  unknowns_cancel(pair.unknowns, later, facts, study, high, low)
  equal_fractions_lie_between(
    times * most - pair.upper.value(),
    pair.unknowns.value_in(high.whole),
    high.scale,
    pair.unknowns.value_in(low.whole),
    low.scale,
    times * fewest + pair.lower.value(),
  )
}

// If `least <= a / a_scale`, and that equals `b / b_scale <= most`, then `least <= most`.
proof fn equal_fractions_lie_between(
  least: Int,
  a: Int,
  a_scale: Int,
  b: Int,
  b_scale: Int,
  most: Int,
) {
  require a_scale > 0,
    b_scale > 0,
    a_scale * least <= a,
    b_scale * a == a_scale * b,
    b <= b_scale * most
  claim least <= most
}

proof fn unknowns_cancel(
  unknowns: WeightedSum,
  later: Facts,
  facts: Facts,
  study: Study,
  high: FractionalAudience,
  low: FractionalAudience,
) {
  require has_results(later, facts, study), high.fits(later), low.fits(later)
  require every term in unknowns.terms { study.groups.has(term.count.group) }
  claim low.scale * unknowns.value_in(high.whole) == high.scale * unknowns.value_in(low.whole)

  prove every group in study.groups {
    every count in later.counts {
      if count.group.members == group.members and count.relation is :exactly {
        low.scale * high.whole.size_of(group) == high.scale * low.whole.size_of(group)
      }
    }
  }

  sum_scaled(
    unknowns.terms,
    low.scale,
    term => term.weight.value() * high.whole.size_of(term.count.group),
    term => term.weight.value() * (low.scale * high.whole.size_of(term.count.group)),
  )
  sum_scaled(
    unknowns.terms,
    high.scale,
    term => term.weight.value() * low.whole.size_of(term.count.group),
    term => term.weight.value() * (low.scale * high.whole.size_of(term.count.group)),
  )
}
