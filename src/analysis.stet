// Answers questions about a campaign, unless its counts contradict each other.
//
// It finds each question's range, hunts for audiences at the bounds, and then gives each bound the
// nearest. answers.stet says what a right answer is.
import ./answers { Answer, are_right, show_the_nearest }
import ./contradictions { Contradiction }
import ./facts { Example, Facts, Group, max_channels }
import ./hunts
import ./nearest { all_fit }
import ./ranges { find_range }
import ./simplex { Tableau }
import ./sums { WeightedSum }

pub type Analysis =
  | contradictory(List<Contradiction>)
  | answered(answers: List<Answer>, has_audience: Bool)  // It's false if the search gave up.

pub fn analyze(facts: Facts, questions: [Group]) -> Analysis {
  claim if result is :answered(answers, _) { are_right(answers, facts, questions) }
  claim if result is :answered(answers, _) { show_the_nearest(answers) }
  claim if result is :answered(answers, has_audience) {
    every answer in answers { answer.has_examples_just_if(has_audience) }
  }

  // Even if the search gives up, counts that a sum refutes are never answered.
  claim if result is :answered(_, _) {
    facts.allows_fractions() and every sum: WeightedSum { not sum.contradicts(facts) }
  }

  claim if result is :answered(_, true) { not facts.is_impossible() }
  claim if result is :contradictory(found) {
    facts.is_impossible() and found.size > 0 and every each in found { each.is_real(facts) }
  }

  claim if result is :contradictory(found) {
    contradictions.are_separate(found) and contradictions.leave_none_out(found, facts)
  }

  var known = List<Example>()
  match contradictions.judge(facts, suspects(facts.combinations, questions)) {
    :contradictory(found) => return :contradictory(found)
    :consistent(example) => known.push(example)
    :undecided => {}
  }

  proof sums.no_sum_contradicts(facts)

  answers = answer_all(facts, edit known, questions)
  :answered(answers, not known.is_empty())
}

// `known` has audiences that fit, and gains those that are found. One bound's search may turn up
// the best example for another, so none is chosen until all the searches are done.
fn answer_all(facts: Facts, edit known: List<Example>, questions: [Group]) -> List<Answer> {
  claim are_right(result, facts, questions) and show_the_nearest(result)
  claim every answer in result { answer.has_examples_just_if(not known.is_empty()) }
  claim all_fit(known, facts)

  var settled = Tableau.new(facts)
  if settled.settle() is not none { panic("counts that no sum refutes can be settled") }

  ranges = questions.map(question => find_range(facts, settled, question))
  hunts.find_examples(facts, ranges, edit known)
  if not known.all(example => example.fits(facts)) { panic("an example fits the counts") }

  ranges.map(range => nearest.answer(range, known))
}

// The questions are among these so that no answer's rounded bounds can cross.
fn suspects(combinations: Size, questions: [Group]) -> List<Group> {
  (copy questions)
    + List.filled_by(max_channels, at => Group.frequency(combinations, at + 1, max_channels))
    + List.filled_by(combinations, channels => Group.overlap(combinations, channels))
}
