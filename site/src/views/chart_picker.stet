// The dialog for opening another chart: a new one, one by its code, or one that's been started.
import widgets/dialog { Dialog }
import ../desk/address
import ../desk/session
import ../weather/code { Code, Difficulty, chart_count }

// A chart that hasn't been worked on, unless they all have.
fn fresh_code(difficulty: Difficulty) -> Code {
  codes = List.filled_by(chart_count, i => Code { difficulty, number: i + 1 })
  fresh = codes.filter(code => code != session.chart.code and not session.started.has(code))
  choices = if fresh.is_empty() { codes } else { fresh }
  choices[Random.below(choices.size)]
}

pub view ChartPicker(on.close) {
  fn open(code: Code) {
    if code != session.chart.code { address.go_to(code) }
    on.close()
  }

  <Dialog aria-label="Charts" on.close={on.close()}>
    <div class="stack">
      <h2>"What's the weather like?"</h2>
      for difficulty in Difficulty.all {
        <button
          class="plain choice"
          aria-label="New {difficulty.name} chart"
          on.click={open(fresh_code(difficulty))}
        >
          <b>{difficulty.label}</b>
          <span>{difficulty.about}</span>
        </button>
      }
      <CodeForm on.choose={open(value)}/>
      if not session.started.is_empty() {
        <div class="row started">
          <span class="muted">"Your work is kept on"</span>
          for code in session.started key code.name() {
            <button class="small" on.click={open(code)}>{code.name()}</button>
          }
        </div>
      }
      <button class="ghost" on.click={on.close()}>"Stay on {session.chart.code.name()}"</button>
    </div>
  </Dialog>
}

view CodeForm(on.choose: Code) {
  var typed = ""
  var is_refused = false

  <form
    on.submit={if Code.parse(@typed) is some(code) { on.choose(code) } else { @is_refused = true }}
  >
    <label>
      "Or open the chart that a classmate has"
      <span class="input">
        <input
          aria-label="Chart code"
          placeholder="B417"
          autocomplete="off"
          value={edit @typed}
          on.input={@is_refused = false}
        />
        <button class="small">"Open"</button>
      </span>
    </label>
    if @is_refused {
      <p class="danger" role="alert">
        "A code is A, B or C, and then a number from 1 to {chart_count}."
      </p>
    }
  </form>
}
