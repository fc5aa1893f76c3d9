// The side panel while the student works: the jobs to do, and how each is going.
import ../desk/hand
import ../desk/marking
import ../desk/pencil
import ../desk/session
import ../desk/wording { cite }
import ../rules/centers { Kind }
import ./line_list { LineList }

fn marked(kind: Kind) -> Text {
  session.work.marks.count(mark => mark.kind == kind).with_noun(kind.name, "{kind.name}s")
}

pub view Worksheet() {
  <div class="panel-body">
    <section>
      <h2>"Pencil the isobars"</h2>
      if session.lines.is_empty() {
        <p>
          "An isobar joins places of equal pressure. Choose a value above the chart, and draw it "
          "between the blue readings and the orange ones. "
          "Each line closes in a ring, or runs from edge to edge."
        </p>
        <button
          class="small"
          on.click={
            hand.pick_up(:pencil)
            pencil.show_example()
          }
        >
          "Draw the first one for me"
        </button>
      }
      <LineList/>
    </section>
    <section>
      <h2>"Mark the highs and lows"</h2>
      if session.work.marks.is_empty() {
        <p>"The wind circles a low counterclockwise, and a high clockwise."</p>
      } else {
        <p class="progress">"You've marked {marked(:high)} and {marked(:low)}."</p>
      }
    </section>
    <section>
      <h2>"Circle the faulty report"</h2>
      if marking.suspect is some(report) {
        <p class="progress">"You suspect {cite(report)}."</p>
      } else {
        <p>"One barometer is wrong, though its wind is right. It never counts against a line."</p>
      }
    </section>
  </div>
}
