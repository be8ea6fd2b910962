// Exact fractions and divisions, for numbers of any size.
import big { Integer }

// A fraction whose denominator is above zero.
pub data Fraction { numerator: Integer, denominator: Integer }

pub fn Fraction.compare(self, other: Fraction) -> Int {
  @numerator.mul(other.denominator).compare(other.numerator.mul(@denominator))
}

fn Fraction.divided(self) -> big.Division {
  @numerator.div_rem_floor(@denominator) else panic("a denominator is above zero")
}

pub fn Fraction.floor(self) -> Integer { @divided().quotient }

pub fn Fraction.is_whole(self) -> Bool { @divided().remainder.is_zero() }

pub fn Fraction.is_nearer_its_floor(self) -> Bool {
  @divided().remainder.mul_int(2).compare(@denominator) < 0
}

// Returns its numerator when it's written over another denominator, which has to leave that whole.
pub fn Fraction.numerator_over(self, denominator: Integer) -> Integer {
  divide_exactly(@numerator.mul(denominator), @denominator)
}

// Divides by one of the number's factors.
pub fn divide_exactly(number: Integer, divisor: Integer) -> Integer {
  division = number.div_rem_truncated(divisor) else panic("a factor isn't 0")
  if not division.remainder.is_zero() { panic("a factor leaves no remainder") }
  division.quotient
}
