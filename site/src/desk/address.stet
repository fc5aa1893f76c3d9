// The address says which chart is open, so a link gives a whole class the same one.
import router
import storage
import ../weather/code { Code }

const first_code = Code { difficulty: :settled, number: 1 }

live last_name = storage.slot("last-chart", "")
live named_code = Code.parse(router.query("chart") else "")

// An address that names no chart opens the one that was open last.
pub live code = @named_code else Code.parse(@last_name.value) else first_code
pub live unknown_name = if @named_code is none { router.query("chart") } else { none }

pub fn go_to(next: Code) { router.push("?chart={next.name()}") }

pub fn remember() {
  name = @code.name()
  router.replace("?chart={name}")
  @last_name.set(name)
}
