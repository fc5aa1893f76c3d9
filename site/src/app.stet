import widgets/dialog { ConfirmDialog }
import widgets/tooltips { Tooltips }
import ./desk/address
import ./desk/debrief
import ./desk/hand
import ./desk/keys
import ./desk/pencil
import ./desk/session
import ./desk/viewport
import ./views/chart_picker { ChartPicker }
import ./views/chart_view { ChartView, ZoomButtons }
import ./views/debrief_panel { DebriefPanel }
import ./views/guide { Guide }
import ./views/toolbar { Advice, Toolbar, Tools }
import ./views/true_field { Fader, Legend }
import ./views/worksheet { Worksheet }

// Undo doesn't outlast a reload, so the chart is only cleared once the student has said yes.
claim before session.start_over() { dialog.confirm returned true }

task follow_address {
  restart on address.code

  if session.chart.code != address.code { session.open(address.code) }
  debrief.close()
  hand.pick_up(:pencil)
  pencil.choose_middle_level()
  viewport.show_all()
  if address.unknown_name is some(name) {
    session.tell("There's no chart called {name}, so here is {address.code.name()}.", :bad)
  }

  address.remember()
}

view Page() {
  <div class="desk dark" on.keydown={keys.press(event)}>
    <main>
      if debrief.is_open {
        <Fader/>
      } else {
        <Toolbar/>
        <Tools/>
      }
      <ChartView/>
      if debrief.is_open { <Legend/> } else { <Advice/> }
      <ZoomButtons/>
    </main>
    <SidePanel/>
    <ConfirmDialog/>
    <Tooltips/>
  </div>
}

view SidePanel() {
  var is_picking = false
  var is_reading = false

  <aside>
    <header>
      <h1>"Isobars by Hand"</h1>
      <div class="row">
        <span class="chart-name">
          "Chart {session.chart.code.name()} · {session.chart.code.difficulty.label}"
        </span>
        <button class="small end" on.click={@is_picking = true}>"Charts"</button>
        <button class="small" on.click={@is_reading = true}>"Guide"</button>
      </div>
    </header>
    if debrief.review is some(review) {
      <DebriefPanel review={review}/>
      <footer>
        <button on.click={debrief.close()}>"Back to the pencil"</button>
        <button class="primary" on.click={@is_picking = true}>"Next chart"</button>
      </footer>
    } else {
      <Worksheet/>
      <footer>
        <button class="primary" on.click={debrief.hand_in()}>"Hand in for the debrief"</button>
      </footer>
    }
    if @is_picking { <ChartPicker on.close={@is_picking = false}/> }
    if @is_reading { <Guide on.close={@is_reading = false}/> }
  </aside>
}
