// Text in the measurement fields that hasn't been taken. It's kept here, and not in the fields, so
// that it outlasts them and can hold back the search. None of it is saved.
import browser
import ../editing/items { Item }
import ../editing/measurements { Measurement, Objection }
import ../editing/numbers { whole_number }
import ./project

// A good number waits until it's entered, since the 2 and the 26 on the way to 260 would each move
// rooms and be a step to undo.
pub type Reading = waiting(Int) | refused(Objection)
pub data Entry { measurement: Measurement, text: Text, reading: Reading }

var untaken: List<Entry> = []

pub live first_refused: Measurement? =
  @untaken.first_where(it => it.reading is :refused(_))?.measurement

// Whether every field holds the number that's in use.
pub live agree = @untaken.all(
  it => it.reading is :waiting(number) and it.measurement.amount(project.current) == number
)

pub fn of(measurement: Measurement) -> Entry? {
  @untaken.first_where(it => it.measurement == measurement)
}

pub fn type_in(measurement: Measurement, text: Str) {
  entry = Entry { measurement, text, reading: reading_of(measurement, text) }
  drop(measurement)
  @untaken.push(entry)
}

fn reading_of(measurement: Measurement, text: Str) -> Reading {
  number = whole_number(text, window.navigator.language) else return :refused(:not_in_range)
  _ = measurement.set_to(number, project.current) catch objection { return :refused(objection) }
  :waiting(number)
}

pub fn take_waiting() {
  for entry in copy @untaken {
    :waiting(number) = entry.reading else continue
    drop(entry.measurement)

    // Another tab may have changed the home since this was typed.
    project.set(entry.measurement.set_to(number, project.current)) catch objection {
      @untaken.push(Entry { ..entry, reading: :refused(objection) })
    }
  }
}

pub fn drop(measurement: Measurement) { @untaken.retain(it => it.measurement != measurement) }
pub fn drop_for_sofa() { @untaken.retain(it => it.measurement is not :sofa(_)) }
pub fn drop_for_home() { @untaken.retain(it => it.measurement is :sofa(_)) }
pub fn drop_all() { @untaken.clear() }

// Keeps each text with its own item when they're renumbered, and drops it if the item has gone.
pub fn follow_items(find_again: fn(Item) -> Item?) {
  @untaken =
    @untaken.filter_map(it => Entry { ..it, measurement: try it.measurement.following(find_again) })
}
