// What a room, a door or an obstacle is called on the page.
import unicode

// A name gets a number if it's blank or could be taken for another, so that two doors don't read as
// one listed twice.
pub fn label(names: [Text], index: Size, fallback: Str) -> Text {
  if is_distinct(names, index, fallback) {
    names[index].trim()
  } else {
    numbered(names[index], index, fallback)
  }
}

fn is_distinct(names: [Text], index: Size, fallback: Str) -> Bool {
  claim if result {
    every i in 0..names.size {
      i == index
        or (names[index].trim() != names[i].trim()
          and names[index].trim() != numbered(names[i], i, fallback))
    }
  }

  look = look_of(names[index].trim())
  for i, other in names {
    if i == index { continue }
    if look == look_of(other.trim()) or look == look_of(numbered(other, i, fallback)) {
      return false
    }
  }

  not look.is_empty()
}

// A browser draws a run of any spaces as one, and some characters not at all.
fn look_of(name: Str) -> Text {
  var visible = ""
  for c in name.chars {
    if c.is_space() {
      visible.push(' ')
    } else if not unicode.is_default_ignorable(c) {
      visible.push_char(c)
    }
  }

  unicode.nfc(visible.words().list().join(" "))
}

fn numbered(name: Str, index: Size, fallback: Str) -> Text {
  claim result.has('#') and result.cut_last('#').1?.to_int() == index + 1

  "{if look_of(name).is_empty() { fallback } else { name.trim() }} #{index + 1}"
}

pub proof fn labels_differ(names: [Text], one: Size, other: Size, fallback: Str) {
  require one < names.size and other < names.size and one != other
  claim if label(names, one, fallback) returns first
      and label(names, other, fallback) returns second {
    first != second
  }
}
