// The chart, in its layers from the paper up.
import ../desk/session
import ../rules/geometry { height, width }
import ./paper { Paper, margin }
import ./station { Station }

pub view ChartView() {
  <div class="frame">
    <svg
      id="chart"
      viewBox="{-margin} {-margin} {width + 2 * margin} {height + 2 * margin}"
      aria-label="Weather chart"
    >
      <Paper code={session.chart.code}/>
      for report in session.reports key report.name { <Station report={report}/> }
    </svg>
  </div>
}
