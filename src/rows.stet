// The rows of a simplex tableau: exact fractions that share a divisor.
//
// Every entry of a tableau is a whole number over the determinant of its basis. So the divisions
// here leave no remainder, and nothing has to be reduced (Bareiss's method). A row keeps the
// determinant that it was last written with, which lets a pivot skip the rows that it doesn't
// change.
import big { Integer }

pub type Row { numerators: List<Integer>, pub readonly divisor: Integer }

pub fn Row.new(take numerators: List<Integer>, divisor: Integer) -> Row {
  Row { numerators, divisor }
}

pub fn Row.numerator(self, column: Size) -> Integer { @numerators[column] }

pub fn Row.sign(self, column: Size) -> Int { @numerators[column].sign() }

// Returns the same fractions, written over the tableau's current determinant.
pub fn Row.over(self, determinant: Integer) -> Row {
  if determinant == @divisor { return self }
  Row.new(@numerators.map(each => divide_exactly(each.mul(determinant), @divisor)), determinant)
}

// Adds a multiple of a row that has the same divisor.
pub fn Row.add(edit self, factor: Int, other: Row) {
  require other.divisor == @divisor

  for column, numerator in other.numerators {
    @numerators[column] = @numerators[column].add(numerator.mul_int(factor))
  }
}

// Solves the row's equation for the variable in `column`, whose place the row's own variable takes.
pub fn Row.solved_for(self, column: Size) -> Row {
  sign = @sign(column)
  var numerators = @numerators.map(each => each.mul_int(-sign))
  numerators[column] = @divisor.mul_int(sign)
  Row.new(numerators, @numerators[column].abs())
}

// Replaces the variable in `column` with the row that was solved for it.
pub fn Row.substitute(edit self, column: Size, solved: Row) {
  if @sign(column) == 0 { return }

  factor = replace(edit @numerators[column], Integer.from_int(0))
  for at, added in solved.numerators {
    sum = @numerators[at].mul(solved.divisor).add(factor.mul(added))
    @numerators[at] = divide_exactly(sum, @divisor)
  }

  @divisor = solved.divisor
}

// Divides by one of the number's factors.
pub fn divide_exactly(number: Integer, divisor: Integer) -> Integer {
  division = number.div_rem_truncated(divisor) else panic("a factor isn't 0")
  if not division.remainder.is_zero() { panic("a factor leaves no remainder") }
  division.quotient
}
