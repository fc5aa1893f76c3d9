import widgets/dialog { ConfirmDialog }
import widgets/tooltips { Tooltips }
import ./desk/debrief
import ./views/chart_view { ChartView }
import ./views/debrief_panel { DebriefPanel }
import ./views/toolbar { Advice, Toolbar, Tools }
import ./views/true_field { Fader, Legend }
import ./views/worksheet { Worksheet }

view Page() {
  <div class="desk dark">
    <main>
      if debrief.is_open {
        <Fader/>
      } else {
        <Toolbar/>
        <Tools/>
      }
      <ChartView/>
      if debrief.is_open { <Legend/> } else { <Advice/> }
    </main>
    <SidePanel/>
    <ConfirmDialog/>
    <Tooltips/>
  </div>
}

view SidePanel() {
  <aside>
    <header><h1>"Isobars by Hand"</h1></header>
    if debrief.review is some(review) {
      <DebriefPanel review={review}/>
      <footer><button on.click={debrief.close()}>"Back to the pencil"</button></footer>
    } else {
      <Worksheet/>
      <footer>
        <button class="primary" on.click={debrief.hand_in()}>"Hand in for the debrief"</button>
      </footer>
    }
  </aside>
}
