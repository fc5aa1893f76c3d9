import widgets/tooltips { Tooltips }
import ./views/chart_view { ChartView }
import ./views/toolbar { Advice, Toolbar }

view Page() {
  <div class="desk dark">
    <main>
      <Toolbar/>
      <ChartView/>
      <Advice/>
    </main>
    <aside><h1>"Isobars by Hand"</h1></aside>
    <Tooltips/>
  </div>
}
