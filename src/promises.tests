import ./model
import ./samples { Drawn, count, drawn_facts, drawn_group, example, group, triangle, two_channels }

fn study_of(groups: [List<Int>]) -> Study {
  Study { name: "study", groups: groups.map(members => group(members)) }
}

fn promised(facts: Facts, question: Group, study: Study) -> Int? {
  find_promise(facts, settle_twice(facts), question, study)?.people.to_int()
}

test "a study of the overlap settles the reach, and a recount leaves it as it was" {
  expect promised(two_channels(), group([1, 2, 3]), study_of([[3]])) == 0
  expect promised(two_channels(), group([1, 2, 3]), study_of([[1, 3]])) == 4
}

test "two groups together can promise what neither does alone" {
  facts = Facts { combinations: 4, counts: [count([1], :at_most, 5), count([2], :at_most, 7)] }
  expect promised(facts, group([1, 2]), study_of([[1]])) == 7
  expect promised(facts, group([1, 2]), study_of([[2]])) == 5
  expect promised(facts, group([1, 2]), study_of([[1], [2], [1]])) == 0
}

test "a promise of four and a half is rounded down" {
  expect promised(triangle(:at_most, 3), group([1, 2, 4]), study_of([[0]])) == 4
}

test "a question with no upper bound has a promise only if the study would limit it" {
  expect promised(two_channels(), group([0, 2]), study_of([[0]])) == 4
  expect promised(two_channels(), group([0, 2]), study_of([[2]])) is none

  // Any result would give an upper bound, but one that grows with the result.
  facts = Facts { combinations: 4, counts: [count([1], :at_least, 3)] }
  expect promised(facts, group([1]), study_of([[1, 2]])) is none
}

fn twins(larger: [Int], smaller: [Int], scale: Int) -> Twins {
  Twins { larger: example(larger), smaller: example(smaller), scale: Integer.from_int(scale) }
}

test "sums that are true but aren't the tightest give no promise" {
  (facts, question, one) = (two_channels(), group([1, 2, 3]), Integer.from_int(1))
  recount = study_of([[1, 3]])
  some(loose) = find_promise(facts, settle_twice(facts), question, recount) else panic("it's 4")
  apart = twins([0, 10, 6, 0], [0, 6, 2, 4], 1)
  expect checked_promise(facts, question, recount, loose.sums, one, apart) == loose

  // Each of these disagrees on the overlap, is too close, breaks a count or is of nobody.
  met_by = each(
    apart,
    twins([0, 10, 6, 0], [0, 10, 6, 0], 1),
    twins([0, 14, 6, 0], [0, 10, 6, 0], 1),
    twins([0, 0, 0, 0], [0, 0, 0, 0], 0),
  )
  expect checked_promise(facts, question, study_of([[1, 3], [3]]), loose.sums, one, met_by) is none
}

test "people only widen a question forever if no count limits them, and the study can't tell" {
  unseen = twins([1, 0, 0, 0], [0, 0, 0, 0], 0)
  expect unseen.widen_forever(two_channels(), group([0]), study_of([[1]]))
  expect not unseen.widen_forever(two_channels(), group([0]), study_of([[0]]))
  expect not unseen.widen_forever(two_channels(), group([1]), study_of([[1]]))

  limited = each(twins([0, 1, 0, 0], [0, 0, 0, 0], 0), twins([0, 10, 6, 0], [0, 6, 2, 4], 1))
  expect not limited.widen_forever(two_channels(), group([1]), study_of([[0]]))
}

test "the model's audiences that agree on a study are no further apart than its promise" (
  drawn: List<Drawn>,
  asked: u8,
  measured: [u8; 2],
) {
  counts = model.consistent(drawn)
  study = Study { name: "study", groups: measured.map(members => drawn_group(members)) }
  promise = promised(drawn_facts(counts), drawn_group(asked), study) else panic("there's a cap")
  expect model.widest_after(counts, asked, measured) <= promise
}

test "the solver passes its checks, whether or not the counts limit anyone" (
  drawn: List<Drawn>,
  asked: u8,
  measured: List<u8>,
) {
  var counts = List<Drawn>()
  for each in drawn {
    var tableau = Tableau.new(drawn_facts(counts + [each]))
    if tableau.settle() is none { counts.push(each) }
  }

  groups = measured.map(members => drawn_group(members))
  _ = promised(drawn_facts(counts), drawn_group(asked), Study { name: "study", groups })
  direct = Study { name: "direct", groups: groups + [drawn_group(asked)] }
  expect promised(drawn_facts(counts), drawn_group(asked), direct) == 0
}
