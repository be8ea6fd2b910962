// The rows of a simplex tableau: exact fractions that share a divisor.
//
// Every entry of a tableau is a whole number over the determinant of its basis. So the divisions
// here leave no remainder, and nothing has to be reduced (Bareiss's method). A row keeps the
// determinant that it was last written with, which lets a pivot skip the rows that it doesn't
// change.
import big { Integer }

// Most rows fit in Ints, which makes a pivot many times faster. One that doesn't is kept in full.
type Numerators = narrow(List<Int>) | wide(List<Integer>)

pub type Row { numerators: Numerators, pub readonly divisor: Integer }

pub fn Row.new(take numerators: List<Integer>, divisor: Integer) -> Row {
  narrow = numerators.filter_map(each => each.to_int())
  Row {
    numerators: if narrow.size == numerators.size { :narrow(narrow) } else { :wide(numerators) },
    divisor,
  }
}

fn Row.widened(self) -> List<Integer> {
  match @numerators {
    :narrow(numerators) => numerators.map(each => Integer.from_int(each))
    :wide(numerators) => numerators
  }
}

pub fn Row.numerator(self, column: Size) -> Integer {
  match @numerators {
    :narrow(numerators) => Integer.from_int(numerators[column])
    :wide(numerators) => numerators[column]
  }
}

pub fn Row.sign(self, column: Size) -> Int {
  match @numerators {
    :narrow(numerators) => numerators[column].sign()
    :wide(numerators) => numerators[column].sign()
  }
}

// Returns the same fractions, written over the tableau's current determinant.
pub fn Row.over(self, determinant: Integer) -> Row {
  if determinant == @divisor { return self }
  Row.new(@widened().map(each => divide_exactly(each.mul(determinant), @divisor)), determinant)
}

// Adds a multiple of a row that has the same divisor.
pub fn Row.add(edit self, factor: Int, other: Row) {
  require other.divisor == @divisor

  var numerators = @widened()
  for column, added in other.widened() {
    numerators[column] = numerators[column].add(added.mul_int(factor))
  }

  self = Row.new(numerators, other.divisor)
}

// Solves the row's equation for the variable in `column`, whose place the row's own variable takes.
pub fn Row.solved_for(self, column: Size) -> Row {
  sign = @sign(column)
  var numerators = @widened().map(each => each.mul_int(-sign))
  numerators[column] = @divisor.mul_int(sign)
  Row.new(numerators, @numerator(column).abs())
}

// Replaces the variable in `column` with the row that was solved for it.
pub fn Row.substitute(edit self, column: Size, solved: Row) {
  if @sign(column) == 0 { return }
  self = @substituted_narrow(column, solved) else @substituted_wide(column, solved)
}

fn Row.substituted_wide(self, column: Size, solved: Row) -> Row {
  var numerators = @widened()
  factor = replace(edit numerators[column], Integer.from_int(0))
  for at, added in solved.widened() {
    sum = numerators[at].mul(solved.divisor).add(factor.mul(added))
    numerators[at] = divide_exactly(sum, @divisor)
  }

  Row.new(numerators, solved.divisor)
}

// The same, or none if a number doesn't fit in an Int.
fn Row.substituted_narrow(self, column: Size, solved: Row) -> Row? {
  :narrow(own) = @numerators else return none
  :narrow(solved_numerators) = solved.numerators else return none
  old_divisor = try @divisor.to_int()
  new_divisor = try solved.divisor.to_int()

  var numerators = copy own
  factor = replace(edit numerators[column], 0)
  for at, added in solved_numerators {
    sum = i128(numerators[at]) * new_divisor + i128(factor) * added
    numerators[at] = try Int.of(sum / old_divisor)
  }

  Row { numerators: :narrow(numerators), divisor: solved.divisor }
}

// Divides by one of the number's factors.
pub fn divide_exactly(number: Integer, divisor: Integer) -> Integer {
  division = number.div_rem_truncated(divisor) else panic("a factor isn't 0")
  if not division.remainder.is_zero() { panic("a factor leaves no remainder") }
  division.quotient
}
