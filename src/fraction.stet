// Exact chances and averages, and how they're rounded for printing.

import big { Nat }

pub data Fraction { numerator: Nat, denominator: Nat } where not denominator.is_zero()

pub spec fn is_at_most(a: Fraction, b: Fraction) -> Bool {
  a.numerator.value() * b.denominator.value() <= b.numerator.value() * a.denominator.value()
}

pub fn Fraction.is_less_than(self, other: Fraction) -> Bool {
  claim result == not is_at_most(other, self)

  @numerator.mul(other.denominator).compare(other.numerator.mul(@denominator)) < 0
}

// Returns the nearest whole number to this fraction times `scale`. A half rounds up.
fn Fraction.rounded(self, scale: u64) -> big.Integer {
  scaled = @numerator.mul(Nat.from_u64(scale)).to_integer()
  scaled.div_rounded(@denominator.to_integer(), :half_up) else panic("a denominator isn't zero")
}

fn with_two_places(hundredths: big.Integer) -> Text {
  digits = hundredths.decimal().pad_start(3, '0')
  "{digits[..digits.size - 2]}.{digits[digits.size - 2..]}".with_commas()
}

pub fn Fraction.amount_text(self) -> Text { with_two_places(@rounded(100)) }

// Only an impossible event prints as 0%, and only a certain one as 100%.
pub fn Fraction.percent_text(self) -> Text {
  if @numerator.is_zero() { return "0%" }
  if @numerator == @denominator { return "100%" }
  match with_two_places(@rounded(10_000)) {
    "0.00" => "<0.01%"
    "100.00" => ">99.99%"
    percent => "{percent}%"
  }
}
