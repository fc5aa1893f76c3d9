// The side panel while the student works: the jobs to do, and how each is going.
import ../desk/session
import ./line_list { LineList }

pub view Worksheet() {
  <div class="panel-body">
    <section>
      <h2>"Pencil the isobars"</h2>
      if session.lines.is_empty() {
        <p>
          "An isobar joins places of equal pressure. Choose a value above the chart, and draw it "
          "between the blue readings and the orange ones. "
          "Each line closes in a ring, or runs from edge to edge."
        </p>
      }
      <LineList/>
    </section>
  </div>
}
