// Says which studies are sure to narrow a question's range, and by how much.
import big { Integer }
import ./analysis { Answer }
import ./facts { Facts }
import ./promises { Promise }
import ./simplex { Tableau }
import ./studies { Study }

const most_listed = 5

// `position` is the study's place among all the studies.
pub data Suggestion { study: Study, position: Size, promise: Promise }

// There's no width if the question has no upper bound.
pub data Advice { width: Integer?, suggestions: List<Suggestion> }

// Returns the advice for each answer, in order.
pub fn advise(facts: Facts, answers: [Answer], studies: [Study]) -> List<Advice> {
  twice = promises.settle_twice(facts)
  answers.map(answer => advise_on(facts, twice, answer, studies))
}

fn advise_on(facts: Facts, twice: Tableau, answer: Answer, studies: [Study]) -> Advice {
  width = width_of(answer)
  var suggestions = List<Suggestion>()
  for position, study in studies {
    promise = promises.find_promise(facts, copy twice, answer.question, study) else continue
    if width is some(now) and promise.people.compare(now) >= 0 { continue }

    // It goes after any that it ties with.
    rank = suggestions.find_where(other => other.promise.people.compare(promise.people) > 0)
    suggestions.insert(rank else suggestions.size, Suggestion { study, position, promise })
    suggestions.truncate(most_listed)
  }

  Advice { width, suggestions }
}

fn width_of(answer: Answer) -> Integer? {
  :limited(most) = answer.most else return none
  most.bound.people.sub(answer.fewest.bound.people)
}
