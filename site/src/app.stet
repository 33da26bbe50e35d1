import widgets/tooltips
import ./views/plan { Plan }
import ./views/top_bar { TopBar }

view Page() {
  <div class="app">
    <TopBar/>
    <main>
      <div class="pictures"><Plan/></div>
    </main>
    <tooltips.Tooltips/>
  </div>
}
