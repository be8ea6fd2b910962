// Looks for a group that the counts trap between two whole numbers. Branch and bound can take a
// step for each person to find that out.
import ./facts { Count, Group }
import ./refutations { Refutation, Split }
import ./simplex { Tableau }

// Refutes a settled tableau's facts if they leave one of the suspects no whole size.
pub fn refute(settled: Tableau, suspects: [Group]) -> Refutation? {
  for group in suspects {
    if trap(settled, group) is some(refutation) { return refutation }
  }

  none
}

fn trap(settled: Tableau, group: Group) -> Refutation? {
  size = settled.size_of(group)
  if size.is_whole() { return none }

  split = Split { group, people: size.floor() }
  low = try contradiction_with(settled, split.low_case())
  high = try contradiction_with(settled, split.high_case())
  Refutation.by_cases(split, low, high)
}

// Refutes a settled tableau's facts with one more count, if not even fractions of people fit them.
pub fn contradiction_with(take tableau: Tableau, count: Count) -> Refutation? {
  tableau.add(count)
  Refutation.by_sum(try tableau.settle())
}
