fn bounds_of(text: Str, language: Str) -> (Int, Int)? {
  bounds = (try written_length(text, language)).centimeters()
  (bounds.below, bounds.above)
}

test "a length that comes to whole centimeters is exactly that, in any unit" {
  (length, texts): (Int, List<Text>) = each(
    (210, ["210", "210.0", "210,00", "210 cm", "210CM", "2.1 m", "2,1m", "2.10 M", "2100 mm"]),
    (210, [" 210\u{a0}", "+210", "0210", "２１０", "٢١٠", "٢.١ m", "2.1\u{202f}m", "2.1  m"]),
    (254, ["100 in", "100IN", "100\"", "100”", "100 “", "8 ft 4 in", "8ft4in", "8'4\""]),
    (254, ["8’ 4”", "8‘4“", "7' 16\"", "7.5 Ft 10 In", "100 0/8 in"]),
    (381, ["12.5 ft", "12,5'", "12' 6\""]),
    (50, [".5 m", ",5m", "0.50 m"]),
    (113, ["1.13 m"]),  // In floating point, this comes to just under,
    (110, ["1.1 m"]),   // and this to just over.
    (1, ["50/127 in", "0.01 m", "10 mm"]),
  )

  language = each("en", "de")
  for text in texts { expect bounds_of(text, language) == (length, length) }
}

test "any other length lies between two whole numbers" {
  (text, below) = each(
    ("83\"", 210),
    ("82 5/8 in", 209),
    ("82\u{a0}5/8”", 209),
    ("260.7", 260),
    ("260,07", 260),
    ("2100.01 mm", 210),
    ("2099.99 mm", 209),
    ("3/4 in", 1),
    ("6' 8\"", 203),
    ("6' 8 1/2\"", 204),
    ("6' 1/2\"", 184),
    ("4 ft", 121),
    ("100 1/9000000000000000000 in", 254),
  )

  expect bounds_of(text, each("en", "de")) == (below, below + 1)
}

test "commas set off thousands, but only in English" {
  (text, length) = each(("1,200", 1200), ("2,100 MM", 210), ("12,000.0 mm", 1200))
  expect bounds_of(text, "en-US") == (length, length)
  expect bounds_of(text, "de") is none
}

test "any other text can't be read" {
  texts: List<Text> = each(
    [
      "", " ", "in", "\"", ".", ", m", "+", "/ in", "m 2", "2 yd", "2e2", "24 in.", "2 m m",
      "2 c m",
    ],
    ["-83 in", "-0.5", "-0' 8\"", "6' -8\"", "6'-8\"", "6' +8\"", "2.-5", "2.+5", "++2", "+ 2"],
    ["2.105 m", "1.200", "0,200", "12,00,0", "210.", "2. 5", "2 .5", "1.2.3", "1,2.3", "1.200,5"],
    ["2 60", "1 200 mm", "2 m 10 cm", "2m10", "2..5", "2.,5", "2.5,"],
    ["82 1/2", "82 1/2 cm", "6 1/2 ft", "1/2' 8\"", "82 1/0 in", "0/0 in", "293/4 in", "82 8/8 in"],
    ["29.5 1/2 in", "29 1.5/2 in", "29 3 / 4 in", "29 3/ in", "29 /4 in", "1/2/3 in", "1 2 3/4 in"],
    ["6' 8", "6' 8 cm", "6' 8'", "8\" 6'", "8\" 6\"", "6' 8\" 2\"", "' 8\"", "6' \"", "83''"],
    ["99999999999999999999", "9223372036854775807", "9223372036854775807 1/2 in", "29¾ in"],
  )

  language = each("en", "de")
  for text in texts { expect written_length(text, language) is none }
}

test "a whole number reads as it does in any other field" (number: u16) {
  (text, language) = (each("{number}", Int(number).with_commas()), each("en", "de"))
  expect bounds_of(text, language) == whole_number(text, language).map(it => (it, it))
}

fn spelled(hundredths: u16, has_comma: Bool) -> Text {
  plain = "{hundredths / 100}.{Int(hundredths % 100).zero_pad(2)}".without_trailing_zeros()
  if has_comma { plain.replace(".", ",") } else { plain }
}

test "a number and a unit are read back, however they're spelled" (
  number: u16,
  has_comma: Bool,
  has_space: Bool,
  is_upper: Bool,
) {
  (name, unit) =
    each(("mm", Unit.mm), ("cm", Unit.cm), ("m", Unit.m), ("in", Unit.inch), ("ft", Unit.foot))

  text = spelled(number, has_comma) + if has_space { " {name}" } else { name }
  typed = if is_upper { text.upper_ascii() } else { text }
  expect written_length(typed, each("en", "de")) == Written { number, unit }
}

test "so are feet, inches and a fraction" (feet: u16, inches: u8, over: u8, more: u8) {
  fraction = Fraction { over, under: Int(over) + more + 1 }
  (foot, inch) = each((" ft ", " in"), ("'", "\""), ("’ ", "”"))
  text = "{spelled(feet, false)}{foot}{inches} {over}/{fraction.under}{inch}"
  expect written_length(text, "en")
    == Written { feet, number: u32(inches) * 100, unit: :inch, fraction }
}

table Piece | text: Str {
  zero      | "0"
  digit     | "8"
  digits    | "125"
  huge      | "4611686018427387904"
  point     | "."
  comma     | ","
  slash     | "/"
  space     | " "
  meters    | "m"
  feet      | "’"
  inches    | "in"
}

test "no jumble of a length's pieces is a panic, or is read with a minus sign in it" (
  pieces: List<Piece>,
  at: u8,
) {
  var texts = pieces.map(it => it.text)
  if bounds_of(texts.join(""), "en") is some((below, above)) { expect 0 <= below <= above }
  texts.insert(Int(at) % (texts.size + 1), "-")
  expect written_length(texts.join(""), "en") is none
}
