// Exact results, which are rounded only to be shown.
import big { Integer }

pub data Fraction { numerator: Integer, denominator: Integer } where denominator.sign() > 0

pub fn Fraction.thousandths(count: Int) -> Fraction {
  claim result.numerator.value() == count and result.denominator.value() == 1000

  Fraction { numerator: Integer.from_int(count), denominator: Integer.from_int(1000) }
}

pub fn Fraction.sign(self) -> Int {
  claim result == if @numerator.value() > 0 { 1 } else if @numerator.value() < 0 { -1 } else { 0 }

  @numerator.sign()
}

pub fn Fraction.is_below(self, other: Fraction) -> Bool {
  claim result
    == (@numerator.value() * other.denominator.value()
      < other.numerator.value() * @denominator.value())

  // The cases of one worksheet share a denominator, which can have thousands of digits.
  if @denominator == other.denominator { return @numerator.compare(other.numerator) < 0 }
  @numerator.mul(other.denominator).compare(other.numerator.mul(@denominator)) < 0
}

// Has a sign unless it's exactly zero, so "+0.00" is a faint flow and "0.00" is none at all.
pub fn Fraction.signed_text(self) -> Text {
  hundredths = @numerator.abs().mul_int(100).div_rounded(@denominator, :half_up)
    else panic("the denominator is positive")
  digits = hundredths.decimal().pad_start(3, '0')
  sign = if @sign() > 0 { "+" } else if @sign() < 0 { "-" } else { "" }
  "{sign}{digits[..digits.size - 2]}.{digits[digits.size - 2..]}"
}
