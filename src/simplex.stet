// The simplex method, in exact arithmetic. It only proposes: its callers check what it returns.
//
// There's a variable for each combination's people, and then one for each count's slack, which is
// how far its group's size is from its number. None may be negative, and an exact count's slack is
// fixed at 0. So is the slack of each *tie* between two groups, and those come last. Each row gives
// one *basic* variable in terms of the others, which have a column each and are 0 for now. Next
// comes the constant, which is the row's current value, and last its *nudge*, which breaks ties.
import big { Integer }
import random
import ./facts { Count, Example, Facts, FractionalExample, Group, zero }
import ./fractions { Fraction }
import ./rows { Row }
import ./sums { WeightedSum }

pub type Tableau {
  pub readonly facts: Facts,
  rows: List<Row>,
  row_variables: List<Size>,
  column_variables: List<Size>,
  cost: Row,  // This is what the method minimizes.
  determinant: Integer,
  // Greedy pivots are quick, but can cycle. After this many, Bland's rule takes over, which can't.
  greedy_pivots: Size,
}

// Starts from an empty audience, with a random price for one person in each combination.
pub fn Tableau.new(facts: Facts, greedy_pivots: Size = 5_000) -> Tableau {
  one = Integer.from_int(1)
  var tableau = Tableau {
    facts: Facts { combinations: facts.combinations, counts: [] },
    rows: [],
    row_variables: [],
    column_variables: List<Size>.filled_by(facts.combinations, combination => combination),
    cost: Row.new([], one),
    determinant: one,
    greedy_pivots,
  }

  var rng = random.new(1)
  tableau.draw_prices(edit rng)
  for count in facts.counts { tableau.add(count) }
  tableau
}

// Gives each column a new price, which makes the current audience the cheapest. Callers can't
// choose these. With equal prices most pivots tie, and `settle` can stall for minutes.
pub fn Tableau.draw_prices(edit self, edit rng: random.Rng) {
  @set_prices(List.filled_by(@column_variables.size, _ => Integer.from_int(1 + rng.below(1000))))
}

// Draws prices that favor the columns that change a group's size most slowly. A pivot multiplies
// the determinant by that rate, so a new count of the group then tends to shrink it, as in Euclid's
// algorithm. Once it's 1, everyone is whole.
pub fn Tableau.steer(edit self, group: Group, edit rng: random.Rng) {
  rates = @row_for(zero, 1, group)
  denominator = @determinant.pow(2)
  prices = List.filled_by(@column_variables.size, column => {
    rate = if rates.sign(column) == 0 { @determinant } else { rates.numerator(column) }
    numerator = rate.mul(rate).mul_int(100 * (1 + rng.below(1000)))
    Fraction { numerator, denominator: copy denominator }.floor().add_int(1 + rng.below(100))
  })

  @set_prices(prices)
}

fn Tableau.set_prices(edit self, prices: [Integer]) {
  @cost = Row.new(prices.map(price => price.mul(@determinant)) + [zero, zero], @determinant)
}

// Adds a count, which the current audience needn't meet until the next `settle`.
pub fn Tableau.add(edit self, count: Count) {
  require @variable_count() == @first_tie()

  sign = slack_sign(count)
  @rows.push(@row_for(count.people.mul_int(sign), -sign, count.group))
  @row_variables.push(@variable_count())
  @facts.counts.push(count)
}

// Takes a count away. The next `settle` goes on from here, which is far quicker than starting
// again.
pub fn Tableau.remove(edit self, count: Count) {
  at = @facts.counts.find(count) else panic("the tableau has the count")
  slack = Size(@facts.combinations + at)

  // Once its slack has a row, nothing else depends on the count.
  if @column_variables.find(slack) is some(column) {
    @pivot(@rows.find_where(row => row.sign(column) != 0) else panic("a slack moves a row"), column)
  }

  row = @row_variables.find(slack) else panic("the slack has a row")
  _ = @rows.remove(row)
  _ = @row_variables.remove(row)
  _ = @facts.counts.remove(at)
  for edit variable in @row_variables { variable -= Int(variable > slack) }
  for edit variable in @column_variables { variable -= Int(variable > slack) }

  // That pivot may have left a price below 0, which `settle` doesn't allow for.
  var rng = random.new(1)
  @draw_prices(edit rng)
}

// Adds that two groups have the same size, which also waits for the next `settle`.
pub fn Tableau.tie(edit self, first: Group, second: Group) {
  @rows.push(@row_for_difference(second, first))
  @row_variables.push(@variable_count())
}

fn Tableau.variable_count(self) -> Size { @row_variables.size + @column_variables.size }

fn Tableau.first_tie(self) -> Size { @facts.combinations + @facts.counts.size }

// A count's slack is this sign times its number less its group's size.
fn slack_sign(count: Count) -> Int {
  if count.relation is :at_least { -1 } else { 1 }
}

// Writes `constant + factor * the group's size` in terms of the current columns.
fn Tableau.row_for(self, constant: Integer, factor: Int, group: Group) -> Row {
  is_member = List.filled_by(@variable_count(), variable => {
    variable < @facts.combinations and group.has(variable)
  })

  scaled = @determinant.mul_int(factor)
  direct = @column_variables.map(variable => if is_member[variable] { scaled } else { zero })
  var row = Row.new(direct + [constant.mul(@determinant), zero], @determinant)
  for at, variable in @row_variables {
    if is_member[variable] { row.add(factor, @rows[at].over(@determinant)) }
  }

  row
}

fn Tableau.row_for_difference(self, added: Group, subtracted: Group) -> Row {
  var row = @row_for(zero, 1, added)
  row.add(-1, @row_for(zero, 1, subtracted))
  row
}

fn Tableau.constant_column(self) -> Size { @column_variables.size }

fn Tableau.nudge_column(self) -> Size { @constant_column() + 1 }

fn Tableau.is_fixed(self, variable: Size) -> Bool {
  if variable >= @first_tie() { return true }

  variable >= @facts.combinations
    and @facts.counts[variable - @facts.combinations].relation is :exactly
}

fn Tableau.value(self, row: Size) -> Fraction {
  Fraction { numerator: @rows[row].numerator(@constant_column()), denominator: @rows[row].divisor }
}

// Returns how many people saw each combination in the current audience.
pub fn Tableau.people(self) -> List<Fraction> {
  nobody = Fraction { numerator: zero, denominator: Integer.from_int(1) }
  var people = List.filled(@facts.combinations, nobody)
  for row, variable in @row_variables {
    if variable < @facts.combinations { people[variable] = @value(row) }
  }

  people
}

// Returns the current audience, with its fractions over one denominator.
pub fn Tableau.example(self) -> FractionalExample {
  people = @people().map(each => each.numerator_over(@determinant))
  FractionalExample { whole: Example { people }, scale: @determinant }
}

// Returns a group's size in the current audience.
pub fn Tableau.size_of(self, group: Group) -> Fraction {
  var numerator = zero
  for row, variable in @row_variables {
    if variable < @facts.combinations and group.has(variable) {
      numerator = numerator.add(@value(row).numerator_over(@determinant))
    }
  }

  Fraction { numerator, denominator: @determinant }
}

fn Tableau.pivot(edit self, row: Size, column: Size) {
  solved = @rows[row].over(@determinant).solved_for(column)
  for at in 0..@rows.size {
    if at != row { @rows[at].substitute(column, solved) }
  }

  @cost.substitute(column, solved)
  @determinant = solved.divisor
  @rows[row] = solved
  swap(edit @row_variables[row], edit @column_variables[column])
}

// A row or a column that a pivot could use. The nudge has the same denominator as the score.
data Candidate { position: Size, variable: Size, score: Fraction, nudge: Integer = zero }

// The lowest score wins, then the lowest nudge, and then the lowest variable.
fn Candidate.beats(self, other: Candidate) -> Bool {
  by_score = @score.compare(other.score)
  if by_score != 0 { return by_score < 0 }

  by_nudge = @nudge.mul(other.score.denominator).compare(other.nudge.mul(@score.denominator))
  (by_nudge, @variable) < (0, other.variable)
}

fn keep_best(edit best: Candidate?, take candidate: Candidate) {
  if best is some(held) and held.beats(candidate) { return }
  best = candidate
}

// Scores a candidate by how far it is from 0. Under Bland's rule, all of them tie.
fn urgency(amount: Fraction, is_greedy: Bool) -> Fraction {
  Fraction { ..amount, numerator: if is_greedy { amount.numerator.abs().neg() } else { zero } }
}

fn ratio(a: Integer, b: Integer) -> Fraction {
  Fraction { numerator: a.abs(), denominator: b.abs() }
}

// Moves to the cheapest audience that fits the counts, by the dual simplex method. It may have
// fractions of people. If there's none, this returns a sum of the counts that shows why.
pub fn Tableau.settle(edit self) -> WeightedSum? {
  var pivots = 0
  loop {
    row = try @broken_row(pivots < @greedy_pivots)
    sign = @rows[row].sign(@constant_column())
    column = @mending_column(row, -sign) else return @contradiction(row, sign)
    @pivot(row, column)
    pivots += 1
  }
}

// Finds a row whose variable has a value that it mustn't have.
fn Tableau.broken_row(self, is_greedy: Bool) -> Size? {
  var best: Candidate? = none
  for position, variable in @row_variables {
    sign = @rows[position].sign(@constant_column())
    if sign < 0 or (sign > 0 and @is_fixed(variable)) {
      score = urgency(@value(position), is_greedy)
      keep_best(edit best, Candidate { position, variable, score })
    }
  }

  best?.position
}

// Finds the column that moves a row's value in `direction` at the least cost.
fn Tableau.mending_column(self, row: Size, direction: Int) -> Size? {
  var best: Candidate? = none
  for position, variable in @column_variables {
    if @rows[row].sign(position) == direction and not @is_fixed(variable) {
      score = ratio(@cost.numerator(position), @rows[row].numerator(position))
      keep_best(edit best, Candidate { position, variable, score })
    }
  }

  best?.position
}

// Reads the sum out of a row that no column can mend, and whose value has this sign.
fn Tableau.contradiction(self, row: Size, sign: Int) -> WeightedSum {
  var multipliers = @multipliers(@rows[row], sign)
  multipliers[@row_variables[row]] = @rows[row].divisor.mul_int(-sign)
  WeightedSum.of(@facts.counts, @count_weights(multipliers))
}

// Returns each variable's numerator in a row, times `sign`.
fn Tableau.multipliers(self, row: Row, sign: Int) -> List<Integer> {
  var multipliers = List.filled(@variable_count(), zero)
  for column, variable in @column_variables {
    multipliers[variable] = row.numerator(column).mul_int(sign)
  }

  multipliers
}

// Turns the multiplier of each count's slack into a weight for the count itself.
fn Tableau.count_weights(self, multipliers: [Integer]) -> List<Integer> {
  List.filled_by(@facts.counts.size, at => {
    multipliers[@facts.combinations + at].mul_int(slack_sign(@facts.counts[at]))
  })
}

// With these weights, the counts and ties limit `times` times a size or a lead, and the example is
// right at that limit. Each count and tie has a weight, in the order that they were added, and a
// tie stands for its first group less its second.
pub data Optimum {
  count_weights: List<Integer>,
  tie_weights: List<Integer>,
  times: Integer,
  example: FractionalExample,
}

// Reads the optimum out of a cost that's least, and that stands for `-sign` times a size or a lead.
fn Tableau.optimum(self, sign: Int) -> Optimum {
  multipliers = @multipliers(@cost, 1)
  Optimum {
    count_weights: @count_weights(multipliers),
    tie_weights: copy multipliers[@first_tie()..],
    times: @cost.divisor.mul_int(sign),
    example: @example(),
  }
}

// Moves from a settled audience to one where `sign` times the group's size is greatest, by the
// primal simplex method. The counts have to limit that size.
pub fn Tableau.maximize(edit self, sign: Int, group: Group) -> Optimum {
  @cost = @row_for(zero, -sign, group)
  if @lower_cost() is not none { panic("the counts limit the group") }

  @optimum(sign)
}

// How much larger one group can be than another.
pub type Lead =
  | greatest(Optimum)
  | endless(Example)  // These people add to the lead, and can be added any number of times.

// Moves from a settled audience to one where the first group's size less the second's is greatest.
pub fn Tableau.maximize_lead(edit self, first: Group, second: Group) -> Lead {
  @cost = @row_for_difference(second, first)
  if @lower_cost() is some(column) { return :endless(@growth(column)) }

  :greatest(@optimum(1))
}

// Pivots until the cost is least. If it has no least, this returns a column that lowers it forever.
fn Tableau.lower_cost(edit self) -> Size? {
  @draw_nudges()
  var pivots = 0
  loop {
    column = try @improving_column(pivots < @greedy_pivots)
    row = @blocking_row(column, pivots < @greedy_pivots) else return column
    @pivot(row, column)
    pivots += 1
  }
}

// Where many rows are at 0, most pivots gain nothing, and can wander for a long time. So each value
// is taken to be larger by a vanishingly small multiple of its nudge, which lets them gain a
// little.
fn Tableau.draw_nudges(edit self) {
  var rng = random.new(1)
  column = @nudge_column()
  for at in 0..@rows.size {
    nudge = if @is_fixed(@row_variables[at]) { 0 } else { 1 + rng.below(1000) }
    @rows[at].set_numerator(column, @rows[at].divisor.mul_int(nudge))
  }
}

// Returns how many people each combination gains as a column's variable grows by the determinant.
fn Tableau.growth(self, column: Size) -> Example {
  var gains = List.filled(@variable_count(), zero)
  gains[@column_variables[column]] = @determinant
  for row, variable in @row_variables {
    gains[variable] = @rows[row].over(@determinant).numerator(column)
  }

  gains.truncate(@facts.combinations)
  Example { people: gains }
}

// Finds a column whose variable lowers the cost as it grows.
fn Tableau.improving_column(self, is_greedy: Bool) -> Size? {
  var best: Candidate? = none
  for position, variable in @column_variables {
    if @cost.sign(position) < 0 and not @is_fixed(variable) {
      score = urgency(ratio(@cost.numerator(position), @cost.divisor), is_greedy)
      keep_best(edit best, Candidate { position, variable, score })
    }
  }

  best?.position
}

// Finds the row that first stops a column's variable from growing.
fn Tableau.blocking_row(self, column: Size, is_greedy: Bool) -> Size? {
  var best: Candidate? = none
  for position, variable in @row_variables {
    row = @rows[position]
    if row.sign(column) < 0 or (row.sign(column) > 0 and @is_fixed(variable)) {
      score = ratio(row.numerator(@constant_column()), row.numerator(column))
      nudge = if is_greedy { row.numerator(@nudge_column()) } else { zero }
      keep_best(edit best, Candidate { position, variable, score, nudge })
    }
  }

  best?.position
}
