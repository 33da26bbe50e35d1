import ../editing/field_words { explanation, label_of }
import ../editing/measurements { Measurement }
import ../state/entries
import ../state/project

// Every measurement is typed here. An input that's tied to a number would keep bad text to itself,
// and the page would go on with the old number.
pub view Field(of: Measurement) {
  // A field can go without losing the focus first, as when another tab removes a room.
  task take_on_leaving {
    on_exit(() => entries.take_waiting())
    await sleep(forever)
  }

  (entry, label) = (entries.of(of), label_of(of, project.home))
  text = entry?.text else of.amount(project.current).map(it => "{it}") else return
  refusal = if entry?.reading is some(:refused(objection)) {
    some(explanation(of, objection))
  } else {
    none
  }

  refusal_id: HtmlName = "refusal-{label.replace(" ", "-")}"

  // A phone's keys for numbers have no letters, quotes or slash, and may have no minus sign, so a
  // length or a level gets the keys for text. Those mustn't "correct" a unit.
  <label>
    {label}
    <span class="entry">
      <span class="input">
        <input
          id={if entries.first_refused == of { some("refused") } else { none }}
          inputmode={if of.takes_units() or of.range().0 < 0 { "text" } else { "numeric" }}
          autocapitalize="off"
          autocorrect="off"
          spellcheck="false"
          aria-label={label}
          aria-invalid={refusal is not none}
          aria-describedby={refusal.map(_ => refusal_id)}
          value={text}
          on.input={entries.type_in(of, value)}
          on.change={entries.take_waiting()}
          on.blur={entries.take_waiting()}
          on.keydown.enter={
            // A size that was refused is tried again, as the rooms in its way may have been moved.
            entries.type_in(of, value)
            entries.take_waiting()
          }
          on.keydown.escape={entries.drop(of)}
        />
        if of is not :stairs(_, :steps) { <span aria-hidden="true">"cm"</span> }
      </span>
      if refusal is some(sentence) {
        <small id={refusal_id} class="field-error" role="alert">{sentence}</small>
      }
    </span>
  </label>
}

pub view UnitsHint() {
  <small id="units" class="whole">
    "Type a size in cm, mm, m, in or ft, such as 2.1\u{a0}m, 29\u{a0}3/4\u{a0}in or 6'\u{a0}8\". "
    "It’s rounded to a whole centimeter, on the safe side."
  </small>
}
