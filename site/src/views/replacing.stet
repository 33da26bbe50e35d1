import widgets/dialog

// Asks before something is saved over someone's own measurements, since Undo doesn't outlast a
// reload.
pub view AskBeforeReplacing(opened: Str, replaced: Str, on.answer: Bool) {
  <dialog.AlertDialog class="confirm" aria-label="Open {opened}?" on.close={on.answer(false)}>
    <h2>"Open {opened}?"</h2>
    <p>"It will replace {replaced} that you have here."</p>
    <div class="confirm-buttons">
      <button on.click={on.answer(false)}>"Keep mine"</button>
      <button class="primary" on.click={on.answer(true)}>"Open it"</button>
    </div>
  </dialog.AlertDialog>
}
