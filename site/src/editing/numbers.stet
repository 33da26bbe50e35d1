import unicode

// Reads a whole number as someone might type it, in the digits of any script. A comma may set off
// the thousands, unless it's their decimal mark.
pub fn whole_number(typed: Str, decimal_mark: Str) -> Int? {
  var plain = ""
  for c in unicode.trim(typed).chars {
    if unicode.digit_value(c) is some(digit) { plain.add("{digit}") } else { plain.push_char(c) }
  }

  number = try plain.replace(",", "").to_int()
  if plain.has(',') and (decimal_mark == "," or plain != number.with_commas()) { return none }
  number
}

expect whole_number(each("215", " 215\u{a0}", "+215", "0215", "２１５", "٢١٥"), ".") == 215
expect whole_number(each("", "260.5", "260,5", "260.0", "260 cm", "2 60", "2e2"), ".") is none
expect whole_number(each("0,200", "1,20", "1.200", "74½", "99999999999999999999"), ".") is none
expect whole_number("1,200", ".") == 1200 and whole_number("1,200", ",") is none
