// The answer to a question, and what it takes for one to be right. Nothing here runs.
import ./bounds { Bound, Side }
import ./facts { Example, Facts, Group }

// The example that's shown under a bound.
pub type Witness =
  | attaining(Example)
  | nearest(Example)  // This is the closest that was found, and not always the closest there is.
  | missing           // The search gave up, and no audience is known.

pub data Extreme { bound: Bound, witness: Witness }

pub type Most = limited(Extreme) | unlimited(combination: Size)

pub data Answer { question: Group, fewest: Extreme, most: Most }

pub spec fn Witness.is_honest(self, facts: Facts, question: Group, bound: Bound) -> Bool {
  match self {
    :attaining(example) => example.audience().fits(facts)
      and example.audience().size_of(question) == bound.people.value()
    :nearest(example) => example.audience().fits(facts)
      and example.audience().size_of(question) != bound.people.value()
    :missing => true
  }
}

pub spec fn Extreme.is_right(self, facts: Facts, question: Group, side: Side) -> Bool {
  @bound.is_right(facts, question, side) and @witness.is_honest(facts, question, @bound)
}

pub spec fn Answer.is_right(self, facts: Facts) -> Bool {
  @fewest.is_right(facts, @question, :lower) and match @most {
    :limited(most) => most.is_right(facts, @question, :upper)
    :unlimited(combination) => bounds.is_uncapped(facts, @question, combination)
      and bounds.is_unbounded(facts, @question)
      and bounds.has_no_upper_sum(facts, @question)
  }
}

// There's a right answer for each question, in order.
pub spec fn are_right(answers: [Answer], facts: Facts, questions: [Group]) -> Bool {
  answers.size == questions.size and every at in 0..answers.size {
    answers[at].question == questions[at] and answers[at].is_right(facts)
  }
}

// Each of its bounds comes with an example if `has_audience`, and otherwise neither does.
pub spec fn Answer.has_examples_just_if(self, has_audience: Bool) -> Bool {
  (@fewest.witness is not :missing) == has_audience
    and if @most is :limited(most) { (most.witness is not :missing) == has_audience }
}

pub spec fn Witness.example(self) -> Example? {
  match self {
    :attaining(example) | :nearest(example) => example
    :missing => none
  }
}

pub spec fn Witness.is_among(self, known: [Example]) -> Bool {
  if @example() is some(example) { known.has(example) }
}

// How many people the example is from the bound.
pub spec fn miss(bound: Bound, example: Example, question: Group) -> Int {
  (example.audience().size_of(question) - bound.people.value()).abs()
}

// The rival is no nearer to the bound than the example under it. If it meets the bound, then that's
// called attainable.
pub spec fn Extreme.is_unbeaten_by(self, rival: Example, question: Group) -> Bool {
  @witness.example() is some(own)
    and miss(@bound, own, question) <= miss(@bound, rival, question)
    and if miss(@bound, rival, question) == 0 { @witness is :attaining(_) }
}

pub spec fn Answer.is_unbeaten_by(self, rival: Example) -> Bool {
  @fewest.is_unbeaten_by(rival, @question)
    and if @most is :limited(most) { most.is_unbeaten_by(rival, @question) }
}

// No bound's example is beaten by one that's shown anywhere among the answers.
pub spec fn show_the_nearest(answers: [Answer]) -> Bool {
  every answer in answers {
    every other in answers {
      (if other.fewest.witness.example() is some(rival) { answer.is_unbeaten_by(rival) })
        and if other.most is :limited(most) and most.witness.example() is some(rival) {
          answer.is_unbeaten_by(rival)
        }
    }
  }
}
