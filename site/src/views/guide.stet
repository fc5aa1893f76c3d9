// How to read a station and analyze a chart, and what the keys do.
import widgets/dialog { Dialog }
import widgets/shortcuts
import ../desk/keys
import ../rules/geometry { Point }
import ../rules/report { Report, Wind }
import ./lettering { usual_offset }
import ./station { Station }

const sample = Report {
  name: "Wick",
  at: Point { x: 300, y: 90 },
  tenths: 10094,
  wind: Wind { toward: 80, knots: 25 },
}

pub view Guide(on.close) {
  <Dialog class="guide" aria-label="How to analyze a chart" on.close={on.close()}>
    <h2 tabindex="-1" autofocus>"How to analyze a chart"</h2>
    <div class="sample">
      <svg viewBox="130 10 320 240">
        <Station report={sample} offset={usual_offset(sample.wind)} is_objecting={false}/>
      </svg>
      <p>
        "Wick reports 1009.4 hPa. Its arrow flies with the wind, here from the west at 25 knots. "
        "A feather is 10 knots, half of one is 5, and a pennant is 50. A second ring means calm."
      </p>
    </div>
    <ol>
      <li>
        <b>"Start at a center."</b>" Ring the lowest reading, and work outward 4 hPa at a time."
      </li>
      <li>
        <b>"Share out the gap."</b>
        " Between 1007 and 1011, the 1008 line runs a quarter of the way across."
      </li>
      <li>
        <b>"Follow the wind."</b>
        " It blows almost along the isobars, with low pressure on its left. The stronger it is, the closer they lie."
      </li>
      <li>
        <b>"Doubt a lone bull's-eye."</b>
        " If one reading needs rings of its own, and the winds don't circle it, it's probably the faulty one."
      </li>
    </ol>
    <p>
      "You needn't match the hidden field. Any drawing that agrees with the sound reports is accepted. "
      "You can lift the pencil and carry on from a loose end, but a stroke that begins elsewhere starts over."
    </p>
    <h3>"Keys"</h3>
    <p>
      "On the chart, the arrow keys move a cursor, Shift makes its steps finer, and Enter clicks."
    </p>
    <shortcuts.Sheet commands={keys.commands} class="keys"/>
    <footer><button class="primary" on.click={on.close()}>"Back to the chart"</button></footer>
  </Dialog>
}
