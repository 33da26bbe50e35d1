// The label and the unit that go round a measurement's input.
pub view Field(label: Str, children: view()) {
  <label>{label} <span class="input">children() <span aria-hidden="true">"cm"</span></span></label>
}
