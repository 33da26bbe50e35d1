import site
import widgets/tooltips
import ./views/model { Model }
import ./views/panel { Panel }
import ./views/plan { Plan }
import ./views/strip { Strip }
import ./views/top_bar { TopBar }

const config = site.Config { base: "./", wasm: ["site/src/search/search"] }

view Page() {
  <div class="app">
    <TopBar/>
    <main>
      <Panel/>
      <Strip/>
      <Plan/>
      <Model/>
    </main>
    <tooltips.Tooltips/>
  </div>
}
