// How to read a station and analyze a chart, what the tips mean, and what the keys do.
import widgets/dialog { Dialog }
import widgets/shortcuts
import ../desk/keys
import ../rules/geometry { Point }
import ../rules/pair { Pair }
import ../rules/passage { Passage }
import ../rules/report { Report, Wind }
import ../rules/tips { Place, Remedy }
import ./lettering { usual_offset }
import ./station { Station }
import ./tip_marks { TipMark }

const sample = Report {
  name: "Wick",
  at: Point { x: 300, y: 90 },
  tenths: 10094,
  wind: Wind { toward: 80, knots: 25 },
}

const sample_passage = Passage {
  pair: Pair { lower: sample, higher: Report { ..sample, at: Point { x: 700, y: 90 } } },
  index: 1,
}

pub view Guide(on.close) {
  <Dialog class="guide" aria-label="How to analyze a chart" on.close={on.close()}>
    <h2 tabindex="-1" autofocus>"How to analyze a chart"</h2>
    <div class="sample">
      <svg viewBox="130 10 320 240">
        <Station report={sample} offset={usual_offset(sample.wind)} is_objecting={false}/>
      </svg>
      <p>
        "Wick reports 1009.4 hPa. Its arrow flies with the wind, here from the west at 25 knots. "
        "A feather is 10 knots, half of one is 5, and a pennant is 50. A second ring means calm."
      </p>
    </div>
    <ol>
      <li>
        <b>"Start at a center."</b>" Ring the lowest reading, and work outward 4 hPa at a time."
      </li>
      <li>
        <b>"Share out the gap."</b>
        " Between 1007 and 1011, the 1008 line runs a quarter of the way across."
      </li>
      <li>
        <b>"Follow the wind."</b>
        " It blows almost along the isobars, with low pressure on its left. The stronger it is, the closer they lie."
      </li>
      <li>
        <b>"Doubt a lone bull's-eye."</b>
        " If one reading needs rings of its own, and the winds don't circle it, it's probably the faulty one."
      </li>
    </ol>
    <p>
      "You needn't match the hidden field. Any drawing that agrees with the sound reports is accepted. "
      "You can lift the pencil and carry on from a loose end, but a stroke that begins elsewhere starts over."
    </p>
    <h3>"Tips"</h3>
    <p>
      "A line that fits may get a tip, in blue under its verdict. Tips are advice, and never count against you. "
      "They go by the sound reports on either side of the line, and not by the hidden field. "
      "Point at one, or give it the focus, to see its places on the chart."
    </p>
    <TipSample remedy={:move(:higher)}>
      <b>"Too near."</b>
      " The line doesn't share out the gap between two stations. Even allowing for their winds, it's more than 1 hPa out. "
      "Nudge it the way that the arrow points, or press “Move it for me” to bring it to where the two readings put it."
    </TipSample>
    <TipSample remedy={:turn(course: 0, degrees: 70)}>
      <b>"Cuts across the wind."</b>
      " An isobar runs about 15° clockwise from a wind's arrow. The winds on both sides are alike, and 15 knots or more, yet the line is over 35° off their course. "
      "Turn it onto the dots."
    </TipSample>
    <p>
      "The debrief lists the tips under “To polish”. If your drawing is accepted, it also tells you if your lines believed the faulty report. "
      "That doesn't count against you either."
    </p>
    <h3>"Keys"</h3>
    <p>
      "On the chart, the arrow keys move a cursor, Shift makes its steps finer, and Enter clicks."
    </p>
    <shortcuts.Sheet commands={keys.commands} class="keys"/>
    <footer><button class="primary" on.click={on.close()}>"Back to the chart"</button></footer>
  </Dialog>
}

// A tip's mark, on a line that runs north and south with a station to its east.
view TipSample(remedy: Remedy, children: view()) {
  live place = Place { passage: sample_passage, at: sample.at, remedy, badness: 0 }

  <div class="sample">
    <svg viewBox="70 -70 460 320" aria-hidden="true">
      <path class="sample-line" d="M300 -70V250"/>
      <TipMark place={@place}/>
    </svg>
    <p>children()</p>
  </div>
}
