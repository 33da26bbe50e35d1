import site
import widgets/toasts
import widgets/tooltips
import ./state/keys
import ./views/model { Model }
import ./views/panel { Panel }
import ./views/plan { Plan }
import ./views/strip { Strip }
import ./views/top_bar { TopBar }

const config = site.Config { base: "./", wasm: ["site/src/search/search"] }

view Page() {
  <div class="app" on.keydown={keys.press(event)}>
    <TopBar/>
    <main>
      <Panel/>
      <Strip/>
      <Plan/>
      <Model/>
    </main>
    <toasts.ToastList/>
    <tooltips.Tooltips/>
  </div>
}
