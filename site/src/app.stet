import site
import widgets/dialog
import widgets/toasts
import widgets/tooltips
import ./state/keys
import ./state/sharing
import ./views/model { Model }
import ./views/panel { Panel }
import ./views/plan { Plan }
import ./views/strip { Strip }
import ./views/top_bar { TopBar }

const config = site.Config { base: "./", wasm: ["site/src/search/search"] }

view Page() {
  <div class="app" on.keydown={keys.press(event)}>
    <TopBar/>
    <main>
      <Panel/>
      <Strip/>
      <Plan/>
      <Model/>
    </main>
    if sharing.offered is not none { <SharedPlanQuestion/> }
    <toasts.ToastList/>
    <tooltips.Tooltips/>
  </div>
}

view SharedPlanQuestion() {
  <dialog.AlertDialog
    class="confirm"
    aria-label="Open the shared plan?"
    on.close={sharing.answer_offer(false)}
  >
    <h2>"Open the shared plan?"</h2>
    <p>"It will replace the home and sofa that you have here."</p>
    <div class="confirm-buttons">
      <button on.click={sharing.answer_offer(false)}>"Keep mine"</button>
      <button class="primary" on.click={sharing.answer_offer(true)}>"Open it"</button>
    </div>
  </dialog.AlertDialog>
}
