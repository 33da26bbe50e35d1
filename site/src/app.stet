import widgets/tooltips
import ./views/model { Model }
import ./views/plan { Plan }
import ./views/top_bar { TopBar }

view Page() {
  <div class="app">
    <TopBar/>
    <main>
      <Plan/>
      <Model/>
    </main>
    <tooltips.Tooltips/>
  </div>
}
