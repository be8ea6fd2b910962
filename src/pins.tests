import ./facts { Count }
import ./samples { count }
import ./search { find_audience }

// The totals count those who saw two channels twice, which leaves half a person among them unless
// somebody saw all three.
fn odd_totals(others: [Count]) -> Facts {
  totals: List<List<Int>> = [[1, 3, 5, 7], [2, 3, 6, 7], [4, 5, 6, 7]]
  counts = totals.map(members => count(members, :exactly, 1_000_000))
  Facts { combinations: 8, counts: counts + others }
}

fn is_refuted_by_pin(facts: Facts) -> Bool {
  var settled = Tableau.new(facts)
  settled.settle() is none
    and refute(settled) is some(refutation)
    and refutation is :by_pin(_, _, _, _)
    and refutation.refutes(facts)
    and find_audience(facts) is :refuted(_)
}

test "a remainder can use a size that the counts fix without stating it" {
  alone = count([1, 2, 4], :exactly, 1_000_001)
  expect find_audience(odd_totals([alone])) is :found(_)
  expect is_refuted_by_pin(odd_totals([alone, count([7], :at_most, 0)]))

  between = [count([1, 2, 4, 7], :at_most, 1_000_001), count([1, 2, 4, 7], :at_least, 1_000_001)]
  expect is_refuted_by_pin(odd_totals(between))
}

// The triples count each person three times, apart from those who saw all three channels.
test "a layer with room for a few sizes is refuted if each leaves a remainder" {
  triples: List<List<Int>> = [[1, 2, 3, 7], [1, 2, 4], [1, 3, 4], [2, 3, 4]]
  facts = Facts { combinations: 8, counts: triples.map(triple => count(triple, :exactly, 101)) }
  expect is_refuted_by_pin(facts.assuming(count([7], :at_most, 1)))
  expect not is_refuted_by_pin(facts.assuming(count([7], :at_most, 2)))
  expect find_audience(facts.assuming(count([7], :at_most, 2))) is :found(_)
}
