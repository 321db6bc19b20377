// Exact chances and averages, and how they're rounded for printing.

import big { Nat }

pub data Fraction { numerator: Nat, denominator: Nat } where not denominator.is_zero()

pub spec fn is_at_most(a: Fraction, b: Fraction) -> Bool {
  a.numerator.value() * b.denominator.value() <= b.numerator.value() * a.denominator.value()
}

pub fn Fraction.is_less_than(self, other: Fraction) -> Bool {
  claim result == not is_at_most(other, self)

  @numerator.mul(other.denominator).compare(other.numerator.mul(@denominator)) < 0
}

pub fn Fraction.plus(self, other: Fraction) -> Fraction {
  Fraction {
    numerator: @numerator.mul(other.denominator).add(other.numerator.mul(@denominator)),
    denominator: @denominator.mul(other.denominator),
  }
}

pub fn Fraction.times(self, other: Fraction) -> Fraction {
  Fraction {
    numerator: @numerator.mul(other.numerator),
    denominator: @denominator.mul(other.denominator),
  }
}

// The same amount over another denominator, over which it has to have a whole numerator.
pub fn Fraction.out_of(self, take denominator: Nat) -> Fraction {
  proved require denominator.value() > 0
  claim result.denominator == denominator
  claim every whole: Int {
    if @numerator.value() * denominator.value() == whole * @denominator.value() {
      result.numerator.value() == whole
    }
  }

  division = @numerator.mul(denominator).div_rem(@denominator) else never
  Fraction { numerator: division.quotient, denominator }
}

// The fraction times `scale`, plus a half, and then rounded down.
spec fn nearest(fraction: Fraction, scale: Int) -> Int {
  spec denominator = fraction.denominator.value()
  (2 * scale * fraction.numerator.value() + denominator) / (2 * denominator)
}

spec fn written_hundredths(hundredths: Int) -> [u8] {
  decimal_with_commas(hundredths / 100) + ".".bytes + zero_padded(hundredths % 100, 2)
}

pub spec fn written_amount(amount: Fraction) -> [u8] { written_hundredths(nearest(amount, 100)) }

pub spec fn written_chance(chance: Fraction) -> [u8] {
  if chance.numerator.value() == 0 { return "0%".bytes }
  if chance.numerator.value() == chance.denominator.value() { return "100%".bytes }
  spec hundredths = nearest(chance, 10_000)
  if hundredths == 0 { return "<0.01%".bytes }
  if hundredths == 10_000 { return ">99.99%".bytes }
  written_hundredths(hundredths) + "%".bytes
}

proof fn only_a_hundred_reads_as_one(hundredths: Int) {
  require hundredths >= 0
  claim if written_hundredths(hundredths) + "%".bytes == "100.00%".bytes { hundredths == 10_000 }
}

// Returns the nearest whole number to this fraction times `scale`. A half rounds up.
fn Fraction.rounded(self, scale: u64) -> Nat {
  claim result.value() == nearest(self, scale)

  scaled = @numerator.mul(Nat.from_u64(scale)).to_integer()
  quotient = scaled.div_rounded(@denominator.to_integer(), :half_up) else never
  quotient.magnitude
}

fn with_two_places(hundredths: Nat) -> Text {
  claim result == written_hundredths(hundredths.value())

  division = hundredths.div_rem(Nat.from_u64(100)) else never
  places = division.remainder.to_u64() else never
  "{division.quotient.decimal().with_commas()}.{Int(places).zero_pad(2)}"
}

pub fn Fraction.amount_text(self) -> Text {
  claim result == written_amount(self)

  with_two_places(@rounded(100))
}

pub fn Fraction.percent_text(self) -> Text {
  claim result == written_chance(self)

  // The harm that must never happen: rounding makes an event look impossible or certain.
  claim (result == "0%") == (@numerator.value() == 0)
  claim (result == "100%") == (@numerator.value() == @denominator.value())
  claim result != "0.00%" and result != "100.00%"

  if @numerator.is_zero() { return "0%" }
  if @numerator.compare(@denominator) == 0 { return "100%" }
  hundredths = @rounded(10_000)
  proof only_a_hundred_reads_as_one(hundredths.value())
  match hundredths.to_u64() {
    some(0) => "<0.01%"
    some(10_000) => ">99.99%"
    else => "{with_two_places(hundredths)}%"
  }
}
