// The chart that's on the desk.
import ../weather/chart { Chart }
import ../weather/code { Code }

pub var chart = Chart(Code { difficulty: :settled, number: 1 })

pub live reports = @chart.survey.plotted()
