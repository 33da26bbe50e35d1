// Reads a length as a shop or a tape gives it, such as 2.1 m or 6' 8 1/2".
import unicode
import ./numbers { whole_number, with_plain_digits }

pub table Unit | micrometers: Int {
  mm           | 1_000
  cm           | 10_000
  m            | 1_000_000
  inch         | 25_400
  foot         | 304_800
}

// It's less than one, since anything else is likely to be a slip, as 293/4 is for 29 3/4.
pub data Fraction { over: Int, under: Int } where 0 <= over < under

const no_fraction = Fraction { over: 0, under: 1 }

// What was typed, with nothing rounded. `feet` and `number` are in hundredths, and the fraction is
// of an inch.
pub data Written { feet: u32 = 0, number: u32, unit: Unit, fraction: Fraction = no_fraction }

// The whole numbers on either side of an amount. They're the same if the amount is whole.
pub data Bounds { below: Int, above: Int }

// This is positive if the length is more than that many centimeters, negative if it's less, and
// zero if they're equal. It doesn't use Unit's column, so that a slip there can't change it.
pub spec fn excess(length: Written, centimeters: Int) -> Int {
  ten_thousandths = 12 * 254 * Int(length.feet)
    + Int(length.number) * match length.unit {
      :mm => 10
      :cm => 100
      :m => 100 * 100
      :inch => 254
      :foot => 12 * 254
    }

  Fraction { over, under } = length.fraction
  (ten_thousandths - 100 * 100 * centimeters) * under + 100 * 254 * over
}

pub fn Written.centimeters(self) -> Bounds {
  claim excess(self, result.below) >= 0 and excess(self, result.below + 1) < 0
  claim excess(self, result.above) <= 0 and excess(self, result.above - 1) > 0

  micrometers =
    Int(@feet) * (Unit.foot.micrometers / 100) + Int(@number) * (@unit.micrometers / 100)
  Fraction { over, under } = @fraction
  parts = i128(micrometers) * under + i128(Unit.inch.micrometers) * over
  parts_in_cm = i128(Unit.cm.micrometers) * under
  below = Int(parts / parts_in_cm)
  Bounds { below, above: if parts % parts_in_cm == 0 { below } else { below + 1 } }
}

table unit_named(name: Str) -> Unit? {
  "mm"                       => :mm
  "cm" or ""                 => :cm
  "m"                        => :m
  "in" or "\"" or "“" or "”" => :inch
  "ft" or "'" or "‘" or "’"  => :foot
  else                       => none
}

pub fn written_length(typed: Str, language: Str) -> Written? {
  plain = with_plain_digits(typed).lower_ascii()
  unsigned = if plain.bytes is ['+', '0'..='9', ..] { plain[1..] } else { plain[..] }
  (number, unit, rest) = try cut_term(unsigned)
  if rest.is_empty() { return term(number, unit, language) }

  some((inches, :inch, "")) = cut_term(rest) else return none
  if unit != :foot { return none }
  Written { ..try term(inches, :inch, language), feet: (try term(number, unit, language)).number }
}

fn is_in_number(c: Char) -> Bool { c is '0'..='9' | '.' | ',' | '/' or c.is_space() }

// Cuts off a number and its unit, and gives what follows too.
fn cut_term(text: Str) -> (Str, Unit, Str)? {
  (number, after) = unicode.split_prefix_where(text, is_in_number)
  (name, rest) = unicode.split_prefix_where(after, c => not is_in_number(c))
  (number, try unit_named(name), rest)
}

fn term(number: Str, unit: Unit, language: Str) -> Written? {
  (whole, fraction) = match unicode.words(number) {
    [only] if not only.has('/') => return Written { number: try hundredths(only, language), unit }
    [only] => (0, only)
    [first, second] => (try whole_number(first, language), second)
    else => return none
  }

  (top, some(bottom)) = fraction.cut('/') else return none
  (over, under) = (try top.to_int(), try bottom.to_int())
  if unit != :inch or over >= under { return none }
  Written {
    number: try u32.of(try whole.checked_mul(100)),
    unit,
    fraction: Fraction { over, under },
  }
}

// A number that's too large for this is far outside any field's range.
fn hundredths(number: Str, language: Str) -> u32? {
  (before, after) = number.cut_last(if number.has('.') { '.' } else { ',' })
  (whole, decimals) = match after {
    some(digits) if 1 <= digits.size <= 2 => (if before.is_empty() { "0" } else { before }, digits)
    else => (number, "")
  }

  u32.of(try "{try whole_number(whole, language)}{decimals.pad_end(2, fill: '0')}".to_int())
}
