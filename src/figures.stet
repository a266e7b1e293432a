// How numbers are written on the screen.
import ./beam { Amount }
import ./fraction { Fraction }

const usual_places = 3
const significant_digits = 4

// Outside these powers of ten, a number is written with an exponent.
const lowest_plain_power = -3
const highest_plain_power = 5

// A number that the user chose is always written in full.
pub fn given(amount: Amount) -> Text { amount.text().without_trailing_zeros() }

// Rounds to three places, or to four significant digits if that shows more. Zeros at the end are
// dropped only if nothing was rounded, so 30 is exact and 30.000 isn't.
pub fn rounded(value: Fraction) -> Text {
  if value.sign() == 0 { return "0" }
  var power = leading_power(value)

  // Rounding can carry into a new first digit, as from 9.9996e6 to 1.000e7.
  places = places_for(power)
  if value.shifted(places).rounded().abs().decimal().size > power + 1 + places { power += 1 }

  if is_plain(power) {
    with_places(value, places_for(power))
  } else {
    "{with_places(value.shifted(-power), significant_digits - 1)}e{power}"
  }
}

fn is_plain(power: Int) -> Bool { lowest_plain_power <= power <= highest_plain_power }

// How many decimal places are kept of a number whose first digit has this power of ten.
fn places_for(power: Int) -> Int {
  significant = significant_digits - 1 - power
  if is_plain(power) { max(usual_places, significant) } else { significant }
}

pub fn signed(value: Fraction) -> Text {
  if value.sign() > 0 { "+{rounded(value)}" } else { rounded(value) }
}

// The power of ten of the first digit.
fn leading_power(value: Fraction) -> Int {
  require value.sign() != 0

  size = value.abs()
  one = Fraction.whole(1)
  var power = 0
  while size.is_below(one.shifted(power)) { power -= 1 }
  while not size.is_below(one.shifted(power + 1)) { power += 1 }
  power
}

fn with_places(value: Fraction, places: Int) -> Text {
  units = value.abs().shifted(places)
  digits = units.rounded().decimal().pad_start(places + 1, '0')
  point = digits.size - places
  text = "{if value.sign() < 0 { "-" } else { "" }}{digits[..point]}.{digits[point..]}"
  if units.is_whole() { text.without_trailing_zeros() } else { text }
}

expect given(2.5) == "2.5" and given(20_000) == "20000" and given(-0.001) == "-0.001"
expect rounded(Fraction(225, 8)) == "28.125" and rounded(Fraction.whole(-30)) == "-30"
expect rounded(Fraction(45, 16)) == "2.813" and rounded(Fraction(-45, 16)) == "-2.813"
expect rounded(Fraction(300_001, 10_000)) == "30.000" and rounded(Fraction(1, 300)) == "0.003333"

expect rounded(Fraction(-1, 30_000)) == "-3.333e-5"
  and rounded(Fraction.whole(2_500_000)) == "2.5e6"

expect signed(Fraction(2, 3)) == "+0.6667" and signed(fraction.zero) == "0"
