import unicode

// Trims the text, and puts 0 to 9 in place of the digits of any script.
pub fn with_plain_digits(typed: Str) -> Text {
  var plain = ""
  for c in unicode.trim(typed).chars {
    if unicode.digit_value(c) is some(digit) { plain.add("{digit}") } else { plain.push_char(c) }
  }

  plain
}

// Reads a whole number as someone might type it, in the digits of any script. A comma may set off
// the thousands, but only in English, since many other languages have it as the decimal mark.
pub fn whole_number(typed: Str, language: Str) -> Int? {
  plain = with_plain_digits(typed)
  number = try plain.replace(",", "").to_int()
  is_grouped = language.starts_with("en") and plain == number.with_commas()
  if is_grouped or not plain.has(',') { number } else { none }
}

expect whole_number(each("215", " 215\u{a0}", "+215", "0215", "２１５", "٢١٥"), "en") == 215
expect whole_number(each("", "260.5", "260,5", "260.0", "260 cm", "2 60", "2e2"), "en") is none
expect whole_number(each("0,200", "1,20", "1.200", "74½", "99999999999999999999"), "en") is none
expect whole_number("1,200", "en") == 1200 and whole_number("1,200", "de") is none
