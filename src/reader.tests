// Reads numbers back from the screen, and judges them by the rules in NOTES.md.
import ./fraction { Fraction, zero }

// Whether `text` is how `value` should be written, without a plus sign.
pub fn is_written(text: Str, value: Fraction) -> Bool {
  if value == zero { return text == "0" }
  if text.starts_with("-") != (value.sign() < 0) { return false }

  (mantissa, exponent) = text.trim_prefix("-").cut('e')
  (whole, after_point) = mantissa.cut('.')
  decimals = after_point else ""
  digits = (whole + decimals).parse_digits(10) else return false
  power = (exponent else "0").to_int() else return false
  unit = Fraction.whole(1).shifted(power - decimals.size)
  shown = unit.times(Fraction.whole(Int(digits)))

  is_plain = not shown.is_below(Fraction(1, 1000)) and shown.is_below(Fraction.whole(1_000_000))
  if is_plain != (exponent is none) { return false }
  if not is_plain and (whole.size != 1 or whole == "0") { return false }

  // An exact number drops its zeros, and any other has three decimals or four digits.
  if shown == value.abs() {
    return not decimals.ends_with("0") and (decimals.size <= 3 or digits < 10_000)
  }

  if digits < 1000 or decimals.size < 3 or (decimals.size > 3 and digits >= 10_000) { return false }

  // A half goes away from zero. Just below 1.000, the fourth digit is worth a tenth as much.
  least = shown.minus(unit.scaled(1, if digits == 1000 { 20 } else { 2 }))
  not value.abs().is_below(least) and value.abs().is_below(shown.plus(unit.scaled(1, 2)))
}

// The same, with a plus sign if it's positive.
pub fn is_signed(text: Str, value: Fraction) -> Bool {
  text.starts_with("+") == (value.sign() > 0) and is_written(text.trim_prefix("+"), value)
}

// Goes through a screen's words in order, however they're spaced or wrapped.
pub type Words { all: List<Text>, at: Size = 0 }

pub fn Words.new(shown: Str) -> Words { Words { all: shown.words().map(word => "{word}") } }

// The next word, or "" at the end.
pub fn Words.next_word(edit self) -> Text {
  word = copy (@all.get(@at) else return "")
  @at += 1
  word
}

// Passes the phrase if it comes next.
pub fn Words.accept(edit self, phrase: Str) -> Bool {
  wanted = Words(phrase).all
  if @all[@at..].first_items(wanted.size) != wanted { return false }
  @at += wanted.size
  true
}

// Passes everything up to the end of the phrase.
pub fn Words.skip_past(edit self, phrase: Str) -> Bool {
  while not @accept(phrase) {
    if @next_word() == "" { return false }
  }

  true
}

test "the reader accepts only the right text" {
  value = Fraction(-45, 16)
  expect is_written("-2.813", value)
  expect not is_written(each("2.813", "-2.812", "-2.81", "-2.8130", "-2.813e0", "", "-"), value)
  expect not is_written("30.000", Fraction.whole(30))
    and not is_written("1.000", Fraction(9996, 10_000))
}
