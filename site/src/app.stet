import site
import widgets/toasts
import widgets/tooltips
import ./state/keys
import ./state/sharing
import ./views/model { Model }
import ./views/panel { Panel }
import ./views/plan { Plan }
import ./views/replacing { AskBeforeReplacing }
import ./views/strip { Strip }
import ./views/top_bar { TopBar }

const config = site.Config { base: "./", wasm: ["site/src/search/search"] }

view Page() {
  <div class="app" on.keydown={keys.press(event)}>
    <TopBar/>
    <main>
      <Panel/>
      <Strip/>
      <Plan/>
      <Model/>
    </main>
    if sharing.offered is not none {
      <AskBeforeReplacing
        opened="the shared plan"
        replaced="the home and sofa"
        on.answer={sharing.answer_offer(value)}
      />
    }
    <toasts.ToastList/>
    <tooltips.Tooltips/>
  </div>
}
