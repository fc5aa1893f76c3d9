import widgets/tooltips { Tooltips }
import ./views/chart_view { ChartView }
import ./views/toolbar { Advice, Toolbar, Tools }
import ./views/worksheet { Worksheet }

view Page() {
  <div class="desk dark">
    <main>
      <Toolbar/>
      <Tools/>
      <ChartView/>
      <Advice/>
    </main>
    <aside>
      <header><h1>"Isobars by Hand"</h1></header>
      <Worksheet/>
    </aside>
    <Tooltips/>
  </div>
}
