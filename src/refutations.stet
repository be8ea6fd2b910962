// Arguments that no audience of whole people fits some facts, and the check of one.
import big { Integer }
import ./facts { Audience, Count, Facts, Group, zero }
import ./sums { WeightedSum }

// Two cases that leave out only fractions: the group has at most `people`, or at least one more.
pub data Split { group: Group, people: Integer }

pub fn Split.low_case(self) -> Count {
  Count { group: @group, relation: :at_most, people: @people }
}

pub fn Split.high_case(self) -> Count {
  Count { group: @group, relation: :at_least, people: @people.add_int(1) }
}

// Three cases around one size: the group has fewer than `people`, or more, or just that many.
pub data Pin { group: Group, people: Integer }

pub fn Pin.fewer_case(self) -> Count {
  Count { group: @group, relation: :at_most, people: @people.sub_int(1) }
}

pub fn Pin.more_case(self) -> Count {
  Count { group: @group, relation: :at_least, people: @people.add_int(1) }
}

pub fn Pin.exact_case(self) -> Count {
  Count { group: @group, relation: :exactly, people: @people }
}

pub type Refutation =
  | by_sum(WeightedSum)  // It counts nobody fewer than 0 times, and yet its total is negative.
  | by_remainder(sum: WeightedSum, modulus: Int)
  | by_cases(split: Split, low: Refutation, high: Refutation)
  | by_pin(pin: Pin, fewer: Refutation, more: Refutation, exact: Refutation)

// The sum that the report shows is a proof. It shows none for an argument by cases.
pub spec fn Refutation.shows_a_proof(self, facts: Facts) -> Bool {
  match self {
    :by_sum(sum) => sum.contradicts(facts)
    :by_remainder(sum, modulus) => sum.contradicts_by_remainder(facts, modulus)
    :by_cases(_, _, _) | :by_pin(_, _, _, _) => true
  }
}

pub fn Refutation.refutes(self, facts: Facts) -> Bool {
  claim if result { facts.is_impossible() }
  claim if result { @shows_a_proof(facts) }

  match self {
    :by_sum(sum) => sum.limits(facts, Group { members: [] }, zero) and sum.total().compare(zero) < 0
    :by_remainder(sum, modulus) => sum.leaves_remainder(facts, modulus)
    :by_cases(split, low, high) => {
      low_facts = facts.assuming(split.low_case())
      high_facts = facts.assuming(split.high_case())

      // People are whole, so every audience is in one case or the other.
      prove every audience: Audience {
        if audience.fits(facts) { audience.fits(low_facts) or audience.fits(high_facts) }
      }

      low.refutes(low_facts) and high.refutes(high_facts)
    }
    :by_pin(pin, fewer, more, exact) => {
      fewer_facts = facts.assuming(pin.fewer_case())
      more_facts = facts.assuming(pin.more_case())
      exact_facts = facts.assuming(pin.exact_case())

      // People are whole, so every audience is in one of the three cases.
      prove every audience: Audience {
        if audience.fits(facts) {
          audience.fits(fewer_facts) or audience.fits(more_facts) or audience.fits(exact_facts)
        }
      }

      fewer.refutes(fewer_facts) and more.refutes(more_facts) and exact.refutes(exact_facts)
    }
  }
}

// Says whether the argument depends on a count.
pub fn Refutation.relies_on(self, count: Count) -> Bool {
  match self {
    :by_sum(sum) | :by_remainder(sum, _) => sum.terms.any(term => term.count == count)
    :by_cases(_, low, high) => low.relies_on(count) or high.relies_on(count)
    :by_pin(_, fewer, more, exact) =>
      fewer.relies_on(count) or more.relies_on(count) or exact.relies_on(count)
  }
}
