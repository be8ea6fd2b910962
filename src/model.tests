// A slow model for three channels, which lists every audience. It calls none of the program's code.
import ./samples { Drawn }

const most_people = 4

// Adds the count that keeps the list of audiences finite.
pub fn capped(drawn: [Drawn]) -> List<Drawn> {
  drawn + [Drawn { members: 0xff, relation: :at_most, people: most_people }]
}

pub fn size_in(audience: [Int], members: u8) -> Int {
  var size = 0
  for combination, people in audience {
    if (Int(members) >> combination) & 1 == 1 { size += people }
  }

  size
}

pub fn fits_all(audience: [Int], drawn: [Drawn]) -> Bool {
  drawn.all(count => match count.relation {
    :exactly => size_in(audience, count.members) == count.people
    :at_most => size_in(audience, count.members) <= count.people
    :at_least => size_in(audience, count.members) >= count.people
  })
}

fn small_audiences() -> List<List<Int>> {
  var audiences: List<List<Int>> = [[]]
  for _ in 0..8 {
    audiences = audiences.flat_map(
      start => List.filled_by(most_people - start.sum() + 1, people => start + [people])
    )
  }

  audiences
}

const all_audiences: List<List<Int>> = small_audiences()

// Lists the audiences that fit some capped counts.
pub fn fitting(drawn: [Drawn]) -> List<List<Int>> {
  all_audiences.filter(audience => fits_all(audience, drawn))
}

// Many counts nearly always contradict each other, so this starts with the cap, and keeps each one
// that leaves an audience.
pub fn consistent(drawn: [Drawn]) -> List<Drawn> {
  var counts = capped([])
  for each in drawn {
    if not fitting(counts + [each]).is_empty() { counts.push(each) }
  }

  counts
}

// The widest range that the question has among those audiences, for any results of a study.
pub fn widest_after(drawn: [Drawn], question: u8, measured: [u8]) -> Int {
  var sizes_by_results = Map<List<Int>, List<Int>>(), widest = 0
  for audience in fitting(drawn) {
    results = measured.map(members => size_in(audience, members))
    sizes_by_results.get_or_insert(results, []).push_unique(size_in(audience, question))
  }

  for _, sizes in sizes_by_results {
    for high in sizes {
      for low in sizes { widest = max(widest, high - low) }
    }
  }

  widest
}
