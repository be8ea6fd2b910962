// The rows of a simplex tableau: exact fractions that share a divisor.
//
// Every entry of a tableau is a whole number over the determinant of its basis. So the divisions
// here leave no remainder, and nothing has to be reduced (Bareiss's method). A row keeps the
// determinant that it was last written with, which lets a pivot skip the rows that it doesn't
// change.
import big { Integer }
import ./facts { zero }
import ./fractions { divide_exactly }

const one: Integer = Integer.from_int(1)

// Most rows fit in Ints, which makes a pivot many times faster. One that doesn't is kept in full.
type Numerators = narrow(List<Int>) | wide(List<Integer>)

pub type Row { numerators: Numerators, pub readonly divisor: Integer }

pub fn Row.new(take numerators: List<Integer>, divisor: Integer) -> Row {
  Row { numerators: Numerators.of(numerators), divisor }
}

fn Numerators.of(take numbers: List<Integer>) -> Numerators {
  narrow = numbers.filter_map(each => each.to_int())
  if narrow.size == numbers.size { :narrow(narrow) } else { :wide(numbers) }
}

fn Numerators.widened(self) -> List<Integer> {
  match self {
    :narrow(numbers) => numbers.map(each => Integer.from_int(each))
    :wide(numbers) => numbers
  }
}

pub fn Row.numerator(self, column: Size) -> Integer {
  match @numerators {
    :narrow(numerators) => Integer.from_int(numerators[column])
    :wide(numerators) => numerators[column]
  }
}

pub fn Row.sign(self, column: Size) -> Int {
  match @numerators {
    :narrow(numerators) => numerators[column].sign()
    :wide(numerators) => numerators[column].sign()
  }
}

pub fn Row.set_numerator(edit self, column: Size, number: Integer) {
  if edit @numerators is :narrow(numbers) and number.to_int() is some(small) {
    numbers[column] = small
  } else if edit @numerators is :wide(numbers) {
    numbers[column] = number
  } else {
    var numbers = @numerators.widened()
    numbers[column] = number
    @numerators = Numerators.of(numbers)
  }
}

// Returns the same fractions, written over the tableau's current determinant.
pub fn Row.over(self, determinant: Integer) -> Row {
  if determinant == @divisor { return self }
  Row { numerators: @numerators.scaled(determinant, @divisor), divisor: determinant }
}

// Adds a multiple of a row that has the same divisor.
pub fn Row.add(edit self, factor: Int, other: Row) {
  require other.divisor == @divisor

  mix = Mix { first: one, second: Integer.from_int(factor), divisor: one }
  @numerators = mix.of(@numerators, other.numerators)
}

// Solves the row's equation for the variable in `column`, whose place the row's own variable takes.
pub fn Row.solved_for(self, column: Size) -> Row {
  sign = @sign(column)
  var solved = Row {
    numerators: @numerators.scaled(Integer.from_int(-sign), one),
    divisor: @numerator(column).abs(),
  }

  solved.set_numerator(column, @divisor.mul_int(sign))
  solved
}

// Replaces the variable in `column` with the row that was solved for it.
pub fn Row.substitute(edit self, column: Size, solved: Row) {
  if @sign(column) == 0 { return }

  mix = Mix {
    first: solved.divisor,
    second: @numerator(column),
    divisor: replace(edit @divisor, solved.divisor),
  }

  @set_numerator(column, zero)
  @numerators = mix.of(@numerators, solved.numerators)
}

fn Numerators.scaled(self, factor: Integer, divisor: Integer) -> Numerators {
  Mix { first: factor, second: zero, divisor }.of(self, self)
}

// `first` times one row plus `second` times another, over a divisor that leaves no remainders.
data Mix { first: Integer, second: Integer, divisor: Integer }

fn Mix.of(self, own: Numerators, other: Numerators) -> Numerators {
  @narrow(own, other) else @wide(own, other)
}

fn Mix.wide(self, own: Numerators, other: Numerators) -> Numerators {
  var mixed = own.widened()
  for at, added in other.widened() {
    if added.is_zero() and mixed[at].is_zero() { continue }
    mixed[at] = divide_exactly(@first.mul(mixed[at]).add(@second.mul(added)), @divisor)
  }

  Numerators.of(mixed)
}

// The same, or none if a number doesn't fit in an Int.
fn Mix.narrow(self, own: Numerators, other: Numerators) -> Numerators? {
  :narrow(xs) = own else return none
  :narrow(ys) = other else return none
  :narrow(try mix_ints(try @first.to_int(), xs, try @second.to_int(), ys, try @divisor.to_int()))
}

// Most of the program's time is spent here. Dividing is slow, so this shifts out the divisor's
// twos, and multiplies by the inverse of the rest. That gives the quotient if it fits in an Int.
fn mix_ints(first: Int, xs: [Int], second: Int, ys: [Int], divisor: Int) -> List<Int>? {
  require xs.size == ys.size, divisor > 0

  twos = divisor.trailing_zeros()
  inverse = wrapping_inverse(divisor >> twos)
  var mixed = List.filled(xs.size, 0)
  for at in 0..xs.size {
    sum = i128(first) * xs[at] + i128(second) * ys[at]
    quotient = Int.wrap(sum >> twos) *% inverse
    if i128(quotient) * divisor != sum { return none }
    mixed[at] = quotient
  }

  mixed
}

// The inverse modulo 2^64, by Newton's method. Three bits are right at first, and each step doubles
// that.
fn wrapping_inverse(odd: Int) -> Int {
  var inverse = odd
  for _ in 0..5 { inverse = inverse *% (2 -% odd *% inverse) }
  inverse
}
