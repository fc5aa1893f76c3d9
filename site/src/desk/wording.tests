import ../rules/passage { Passage }
import ../rules/tips { Place }
import ../testing/samples { station }

const wick = station("Wick", 500, 500, 10135)
const unst = station("Unst", 900, 500, 10148)

expect explain(:wrong_side([wick, unst]), 1012)
  == "Passes on the wrong side of Wick (1013.5) and Unst (1014.8). Move it, or draw another 1012 line there."

expect cite_all([wick, unst, wick, unst, wick]) == "Wick (1013.5), Unst (1014.8) and 3 more"

expect explain(:uncalled_for(Pair { lower: wick, higher: unst }), 1016)
  == "Can't be here: Wick (1013.5) and Unst (1014.8) are both below 1016."

expect explain(:out_of_order(wick, 1008), 1004)
  == "Can't be here without a 1008 line between it and Wick (1013.5). Move it, or draw that line."

expect explain(:out_of_order(wick, 1008), 1012)
  == "Can't be here: a 1008 line parts it from Wick (1013.5), yet both are above 1008."

expect explain_fault(wick, 10201)
  == "Wick (1013.5) read 6.6 hPa too low. It wasn't counted against any line."

test "a missing line names one gap, and counts the rest" {
  gap = Pair { lower: station("Holt", 100, 500, 10110), higher: wick }
  expect explain_missing(Missing { level: 1012, gaps: [gap] })
    == "Missing between Holt (1011.0) and Wick (1013.5)."
  expect explain_missing(Missing { level: 1012, gaps: [gap, gap, gap] })
    .ends_with("(1013.5), and in 2 other gaps.")
}

test "a tip names its worst place, and counts the rest" {
  passage = Passage { pair: Pair { lower: wick, higher: unst }, index: 1 }
  worst = Place { passage, at: wick.at, remedy: :move(:lower), badness: 3 }
  other = Place { ..worst, remedy: :move(:higher), badness: 2 }
  expect explain_tip(Tip { topic: :spacing, places: [worst, other, other] })
    == "Too near Unst (1014.8). Move it toward Wick (1013.5). 2 more places like it."
  expect explain_tip(Tip { topic: :wind, places: [other, worst] })
    == "Cuts across the wind between Wick and Unst. Turn it to follow their arrows. 1 more place like it."
}
