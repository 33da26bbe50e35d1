// Reads the text in a field as that field's number.
import ./lengths { Bounds, excess, written_length }
import ./measurements { Measurement }
import ./numbers { whole_number }

// The whole number that some text becomes.
pub fn number_in(measurement: Measurement, text: Str, language: Str) -> Int? {
  claim if measurement is :level(_) | :stairs(_, _) | :door(_, :offset) {
    result == whole_number(text, language)
  } else {
    (result is not none)
      == (written_length(text, language) is some(length)
        and excess(length, measurement.range().0) >= 0
        and excess(length, measurement.range().1) <= 0)
  }

  // It's less than 1 cm from what was typed, and is just that if it came to whole centimeters.
  claim if measurement.takes_units()
      and result is some(number)
      and written_length(text, language) is some(length) {
    excess(length, number - 1) > 0
      and excess(length, number + 1) < 0
      and measurement.range().0 <= number <= measurement.range().1
      and every whole: Int {
        if excess(length, whole) == 0 { number == whole }
      }
  }

  // Nothing solid is ever smaller than she said, and no space is larger.
  claim if result is some(number) and written_length(text, language) is some(length) {
    (if measurement is :sofa(_) | :obstacle(_, _) | :door(_, :wall) { excess(length, number) <= 0 })
      and (if measurement is :room(_, _) | :door(_, :width | :height) {
        excess(length, number) >= 0
      })
  }

  rounding = measurement.rounding() else return whole_number(text, language)
  bounds = (try written_length(text, language)).centimeters()
  (least, most) = measurement.range()
  if bounds.below < least or bounds.above > most { return none }
  if rounding == :up { bounds.above } else { bounds.below }
}

// Whether some text is that number, with no rounding.
pub fn reads_as(measurement: Measurement, text: Str, language: Str, number: Int) -> Bool {
  claim result
    == if measurement.takes_units() {
      written_length(text, language) is some(length) and excess(length, number) == 0
    } else {
      whole_number(text, language) == number
    }

  if not measurement.takes_units() { return whole_number(text, language) == number }
  written_length(text, language)?.centimeters() == Bounds { below: number, above: number }
}
