// Text in the measurement fields that hasn't been taken. Any other field shows the number in use.
import ../rules/home_and_sofa { Project }
import ./field_text { number_in, reads_as }
import ./items { Item }
import ./measurements { Measurement }
import ./objections { Objection }

// A good number waits until it's entered, since the 2 and the 26 on the way to 260 would each move
// rooms and be a step to undo.
pub type Reading = waiting(Int) | refused(Objection)
pub data Entry { measurement: Measurement, text: Text, language: Text, reading: Reading }

pub type Typing { pub readonly entries: List<Entry> = [] }
  // A number that's waiting is the one that its text becomes.
  claim every entry in @entries {
    if entry.reading is :waiting(number) {
      number_in(entry.measurement, entry.text, entry.language) == number
    }
  }

pub fn Typing.new() -> Typing { Typing {} }

// No field is refused, and the text in each one reads as the number that's in use, unrounded.
pub spec fn says_the_same(typing: Typing, current: Project) -> Bool {
  every entry in typing.entries {
    entry.reading is not :refused(_)
      and entry.measurement.amount(current) is some(number)
      and reads_as(entry.measurement, entry.text, entry.language, number)
  }
}

pub fn Typing.agrees_with(self, current: Project) -> Bool {
  claim result == says_the_same(self, current)

  @entries.all(it => {
    it.reading is :waiting(_)
      and it.measurement.amount(current) is some(number)
      and reads_as(it.measurement, it.text, it.language, number)
  })
}

pub fn Typing.entry(self, measurement: Measurement) -> Entry? {
  claim match result {
    some(entry) => @entries.has(entry) and entry.measurement == measurement
    none => every entry in @entries { entry.measurement != measurement }
  }

  @entries.first_where(it => it.measurement == measurement)
}

pub fn Typing.type_in(
  edit self,
  measurement: Measurement,
  text: Str,
  language: Str,
  current: Project,
) {
  // Whatever is typed is kept, in place of that field's earlier text and of no other field's.
  claim any entry in @entries { entry.measurement == measurement }
  claim every entry in @entries { entry.measurement != measurement or entry.text == text }
  claim every entry in old @entries { entry.measurement == measurement or @entries.has(entry) }

  // Text that can't be read is always refused.
  claim every entry in @entries {
    if entry.measurement == measurement and number_in(measurement, text, language) is none {
      entry.reading == :refused(:not_in_range)
    }
  }

  // A field refuses a number only for the reason that it can't be taken.
  claim every entry in @entries {
    if entry.measurement == measurement
        and entry.reading is :refused(objection)
        and number_in(measurement, text, language) is some(number) {
      measurement.set_to(number, current) fails objection
    }
  }

  reading: Reading = match number_in(measurement, text, language) {
    some(number) => if objection_to(measurement, number, current) is some(objection) {
      :refused(objection)
    } else {
      :waiting(number)
    }
    none => :refused(:not_in_range)
  }

  @drop(measurement)
  @entries.push(Entry { measurement, text, language, reading })
}

fn objection_to(measurement: Measurement, number: Int, current: Project) -> Objection? {
  _ = measurement.set_to(number, current) catch objection { return objection }
  none
}

pub fn Typing.refuse(edit self, entry: Entry, objection: Objection) {
  @entries.push(Entry { ..entry, reading: :refused(objection) })
}

pub fn Typing.drop(edit self, measurement: Measurement) {
  claim @entries == (old @entries).filter(it => it.measurement != measurement)

  @entries.retain(it => it.measurement != measurement)
}

pub fn Typing.drop_for_sofa(edit self) { @entries.retain(it => it.measurement is not :sofa(_)) }
pub fn Typing.drop_for_home(edit self) { @entries.retain(it => it.measurement is :sofa(_)) }

// Keeps each text with its own item when they're renumbered, and drops it if the item has gone.
pub fn Typing.following(self, find_again: fn(Item) -> Item?) -> Typing {
  entries =
    @entries.filter_map(it => Entry { ..it, measurement: try it.measurement.following(find_again) })
  Typing { entries }
}
