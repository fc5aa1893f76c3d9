import ./views/chart_view { ChartView }

view Page() {
  <div class="desk dark">
    <header><h1>"Isobars by Hand"</h1></header>
    <main><ChartView/></main>
  </div>
}
