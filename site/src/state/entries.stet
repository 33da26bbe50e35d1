// Text in the measurement fields that hasn't been taken. It's kept here, and not in the fields, so
// that it outlasts them and can hold back the search. None of it is saved.
import browser
import ../editing/items { Item }
import ../editing/measurements { Measurement }
import ../editing/typing { Entry, Typing }
import ./project

pub var untaken = Typing()

pub live first_refused: Measurement? =
  @untaken.entries.first_where(it => it.reading is :refused(_))?.measurement

pub fn of(measurement: Measurement) -> Entry? { @untaken.entry(measurement) }

pub fn type_in(measurement: Measurement, text: Str) {
  @untaken.type_in(measurement, text, window.navigator.language, project.current)
}

pub fn take_waiting() {
  for entry in copy @untaken.entries {
    :waiting(number) = entry.reading else continue
    drop(entry.measurement)

    // Another tab may have changed the home since this was typed.
    project.set(entry.measurement.set_to(number, project.current)) catch objection {
      @untaken.refuse(entry, objection)
    }
  }
}

pub fn drop(measurement: Measurement) { @untaken.drop(measurement) }
pub fn drop_for_sofa() { @untaken.drop_for_sofa() }
pub fn drop_for_home() { @untaken.drop_for_home() }
pub fn drop_all() { @untaken = Typing() }
pub fn follow_items(find_again: fn(Item) -> Item?) { @untaken = @untaken.following(find_again) }
