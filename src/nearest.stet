// Makes a range into an answer, by putting the nearest known audience under each of its bounds.
import big { Integer }
import ./answers { Answer, Extreme, Most, miss }
import ./bounds { Bound }
import ./facts { Example, Facts, Group }
import ./ranges { Range }

pub spec fn all_fit(examples: [Example], facts: Facts) -> Bool {
  every example in examples { example.audience().fits(facts) }
}

pub fn answer(range: Range, known: [Example]) -> Answer {
  claim result.question == range.question and result.has_examples_just_if(not known.is_empty())
  claim every facts: Facts {
    if range.is_right(facts) and all_fit(known, facts) { result.is_right(facts) }
  }

  claim every rival in known { result.is_unbeaten_by(rival) }
  claim result.fewest.witness.is_among(known)
  claim if result.most is :limited(most) { most.witness.is_among(known) }

  question = range.question
  most: Most = match range.upper {
    :limited(upper) => :limited(extreme(upper, known, question))
    :unlimited(combination) => :unlimited(combination)
  }

  Answer { question, fewest: extreme(range.lower, known, question), most }
}

// Of two audiences that are equally near, the one that was found first is shown.
fn extreme(bound: Bound, known: [Example], question: Group) -> Extreme {
  claim result.bound == bound and result.witness.is_among(known)
  claim every rival in known { result.is_unbeaten_by(rival, question) }

  var nearest = known.first() else return Extreme { bound, witness: :missing }
  var least = distance_from(bound, nearest, question)
  for at, example in known {
    invariant known.has(nearest) and least.value() == miss(bound, nearest, question)
    invariant every rival in known[..at] { least.value() <= miss(bound, rival, question) }

    distance = distance_from(bound, example, question)
    if distance.compare(least) < 0 { (nearest, least) = (example, distance) }
  }

  Extreme { bound, witness: if least.is_zero() { :attaining(nearest) } else { :nearest(nearest) } }
}

fn distance_from(bound: Bound, example: Example, question: Group) -> Integer {
  claim result.value() == miss(bound, example, question)

  example.size_of(question).sub(bound.people).abs()
}
