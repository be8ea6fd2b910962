// Looks for exact counts that only fractions can fit, such as ones that make an even total odd.
// Branch and bound can take a step for each person to rule those out.
import big { Integer }
import ./facts { Count, Facts }
import ./refutations { Refutation }
import ./sums { WeightedSum }

// A person sees at most eight channels, so these are the primes that counts tend to bring in.
const primes: List<Int> = [2, 3, 5, 7]

pub fn refute(facts: Facts) -> Refutation? {
  counts = facts.counts.filter(count => count.relation is :exactly)
  for prime in primes {
    weights = weights_with_remainder(facts.combinations, counts, prime) else continue
    sum = WeightedSum.of(counts, weights.map(weight => Integer.from_int(weight)))
    return Refutation.by_remainder(sum, prime)
  }

  none
}

// Gaussian elimination modulo a prime. A row has how many times it counts each combination, then
// its total, and then its weight for each count.
fn weights_with_remainder(combinations: Size, counts: [Count], prime: Int) -> List<Int>? {
  var pivots = List<(Size, List<Int>)>()
  for at, count in counts {
    total = count.people.div_rem_floor(Integer.from_int(prime))?.remainder.to_int() else {
      panic("a remainder is below its prime")
    }

    var row = List.filled_by(combinations, combination => Int(count.group.has(combination)))
      + [total]
      + List.filled_by(counts.size, other => Int(other == at))

    for (column, pivot) in pivots {
      factor = row[column]
      if factor == 0 { continue }
      for place in 0..row.size {
        row[place] = (row[place] * pivot[column] - factor * pivot[place]).floor_mod(prime)
      }
    }

    if row[..combinations].find_where(times => times != 0) is some(column) {
      pivots.push((column, row))
    } else if row[combinations] != 0 {
      return row.split_off(combinations + 1)
    }
  }

  none
}
