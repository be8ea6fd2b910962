// Short ways to write facts in tests.
import big { Integer }
import ./facts { Count, Example, Facts, Group, Relation }
import ./sums { WeightedSum }

pub fn integers(numbers: [Int]) -> List<Integer> { numbers.map(number => Integer.from_int(number)) }

pub fn example(people: [Int]) -> Example { Example { people: integers(people) } }

// The group of just these combinations, of at most three channels.
pub fn group(members: [Int]) -> Group { Group.of(8, combination => members.has(combination)) }

pub fn count(members: [Int], relation: Relation, people: Int) -> Count {
  Count { group: group(members), relation, people: Integer.from_int(people) }
}

pub fn weighted(counts: [Count], weights: [Int]) -> WeightedSum {
  WeightedSum.of(counts, integers(weights))
}

// Two channels, with 10 people in the first and 6 in the second, of whom at most 4 saw both.
pub fn two_channels() -> Facts {
  Facts {
    combinations: 4,
    counts: [count([1, 3], :exactly, 10), count([2, 3], :exactly, 6), count([3], :at_most, 4)],
  }
}

// Generated facts about three channels, with numbers so small that every audience can be listed.
pub type Few = Int where 0 <= it <= 4
pub data Drawn { members: u8, relation: Relation, people: Few }

// The group of the combinations whose bits are set.
pub fn drawn_group(members: u8) -> Group { Group.of(8, at => (Int(members) >> at) & 1 == 1) }

pub fn drawn_facts(drawn: [Drawn]) -> Facts {
  counts = List.filled_by(drawn.size, at => Count {
    group: drawn_group(drawn[at].members),
    relation: drawn[at].relation,
    people: Integer.from_int(drawn[at].people),
    line: at + 1,
  })

  Facts { combinations: 8, counts }
}

// Three separate combinations, each two of which have `people` between them. So each has half that.
pub fn triangle(relation: Relation, people: Int) -> Facts {
  pairs: List<List<Int>> = [[1, 2], [2, 4], [1, 4]]
  Facts { combinations: 8, counts: pairs.map(pair => count(pair, relation, people)) }
}
