# Reviews

Bugs 1, 2, 3 and 5 have since been dealt with, and so has the question about a double click.
README.md's limits say what's left of 2 and 5, and list bugs 4, 6 and 7.

## 2027-01-09, at c7cb00e

Points are in km east and south of the chart's top left corner. Each case starts on a clean chart,
and was seen in Chromium.

### Bugs, worst first

**1. "Move it for me" pulls a small ring off its station, and the verdict stays green.**

- Input: on A1, draw a 996 ring round Kaldo (994.3) through (2670, 1450), (2640, 1520), (2580, 1540),
  (2510, 1520), (2490, 1450), (2510, 1390), (2580, 1360) and (2640, 1390). That's the guide's first
  step, "Ring the lowest reading". It fits, with the tip "Too near Kaldo (994.3). Move it toward Varn
  (996.8)." Press the button.
- Right: the ring still goes round Kaldo, or else the student is told that it no longer does.
  README.md says that if the bend takes a line past a station, "the verdict says what's wrong".
- Seen: the whole ring moves east, and holds no station. The page says, in green, "996 hPa. No report
  rules it out, though none calls for it." Nothing is faulted. With the other true lines drawn, the
  debrief goes from "Your isobars hold up." to "The isobars need more work.", with 996 missing.
- How often: on charts 1 to 100 of each kind, I drew a circle in place of each true ring that holds
  one station. Of those with a spacing tip, the first press did this to 348 of 360 at a radius of
  90 km, 141 of 306 at 110 km, and 40 of 295 at 130 km. On whole drawings bent at random, 61 of 3,305
  presses spoiled an accepted drawing, and 12 of those left the moved line's verdict green.

**2. A line that passes on the wrong side of the station beside it is told that it fits.**

- Input: on A3, draw a 1012 line from (0, 300) through (200, 110), (500, 100), (1000, 250),
  (1250, 650), (1350, 1200), (1220, 1700), (1000, 2050) and (550, 2330) to (0, 2250). It passes within
  100 km of Ystra (1011.5), which is blue, and leaves it among the orange readings.
- Right: "Passes on the wrong side of Ystra (1011.5). Move it, or draw another 1012 line there.", as
  for the same slip elsewhere. SPEC.md has each line "checked against the stations on either side of
  it".
- Seen: "1012 hPa. Fits the reports on either side." The slip only shows in the debrief, as "Missing
  between Ystra (1011.5) and Askel (1014.8)."
- How often: of 9,387 true lines on 180 charts that I nudged just over one station, between 1 and 2%
  still fitted. Most were at a station near an edge.

**3. The debrief says both that there's a low near a station, and that there's none.**

- Input: on A35, put an L at (1784, 1136), which is 405 km from Selby, and hand in.
- Right: findings that agree, and that tell the student that the L is too far from the low.
- Seen: "The low near Selby (1000.8) isn't marked." and, in the same list, "The reports show no low
  near Selby (1000.8)." The second is false. On 450 charts, 38 centers have such a spot.

**4. After another tab's change, the page still promises an Undo that's gone.**

- Input: open A1 in two tabs. In the first, draw a ring and start over. In the second, put an L.
- Right: the first tab stops offering Undo, as it does for a dropped line.
- Seen: it still says "The chart is clean again. Undo brings your work back." The chart has the L on
  it, Undo is disabled, and the ring can't be had back. Likewise, "1000 hPa. Fits the reports on
  either side." stays under the chart after the other tab erases that line.

### For the owner to decide

These follow README.md or the ticket, but could hurt a student.

- **Should a mark be right where there's no center?** On A1, with everything else right, add an L on
  Aldby (925, 445), on the flank of the high, and an H on Salka (3532, 730). The debrief says "A sound
  analysis. Pin it up.", since each is within 400 km of an extreme report by the edge. It says the
  same with a 1008 ring and an H on Grisby, which the student has circled as faulty.
- **Should a mark be wrong beside the true center?** On B288, an H at (846, 948) is 56 km from the
  true +, and is told "The reports show no high near Holt (1020.7)." C543's high at (3021, 2284) is
  the only other center that I found like it.
- **Should the focus go to the label after a mouse press of "Move it for me"?** Once it's there, N,
  H, ] and Escape do nothing, and Down or End relabels the line.
- **Should a good line be red until its partner is drawn?** C781 does as README.md's limits say.
- **Should a line fit when it runs right through a station?** A 996 ring with a corner on Kaldo
  (994.3) does. I loaded that one as saved work.
- **Should saved work that can't be read be replaced without a word?** A record that's cut short
  opens as a blank chart with no message, and the next mark overwrites it.

### Tried, with nothing found

- Random strokes, nudges and presses on the page. No two pressures met, every line was whole, Undo
  and Redo of a press were exact, and a reload gave the same lines.
- Random subsets of the true lines on 450 charts, none of which was faulted. In the nudges of bug 2,
  "Passes on the wrong side" always named the right station.
- A full disk, which the page reports. Back while Start over is asking. Two tabs on different charts.
  A double click on Erase. Letting go of the pencil off the chart.
- A refused move on a phone, and C214, which offers the most levels, at three widths.

## 2027-01-09, a second look, at dab1b83

This looks where the review above didn't. The code is the same, so that review's bugs stand, and
these are numbered on from them. Points are as above. Each case starts on a clean chart, and was
seen in Chromium.

### Bugs, worst first

**5. "Passes on the wrong side" can blame stations that are right, and name none that's wrong.**

- Input: on B114, draw a 1004 ring through (3300, 2250), (3700, 2200), (3920, 2400), (3900, 2680),
  (3400, 2680) and (3230, 2480). It's too far east for its low, so it holds Inver (1002.8) and
  Zell (1009.4), and leaves out Garvo (1000.5).
- Right: it names Zell and Garvo. A ring round Inver and Garvo, with Zell and Eskin outside, fits.
- Seen: "Passes on the wrong side of Inver (1002.8) and Eskin (1005.0).", under the chart and again in
  the debrief. Both are on their right sides, so a student who follows that makes the line worse.
- How often: on charts 1 to 200 of each kind, I slid each true ring 200 km east or west, north or
  south, or both. Of the 15,972 that got this verdict, 201 named a station that was still on its true
  side, on 149 charts. All but four of those rings had slid off all of their own stations. One such
  is a 1000 ring round Lanark (1003.2) alone on A45, which blames Porvik and Carnet.

**6. Three charts show a "true center" where the true field has none.**

- Input: on C226, trace the true lines, circle Elvik, put an H at (843, 629) and at (3478, 2158), and
  an L at (1573, 2064). Those are the field's only centers away from the edge. Hand in.
- Right: a + on those three alone, since the page says that "a + is a true center".
- Seen: a fourth + at (2332, 1458), on the floor of a trough. The pressure falls all along it to the
  real low, which is 970 km away and 6.8 hPa deeper. The debrief says "You found 3 of the 4
  centers." and "The low near Askel (996.7) isn't marked.", and withholds "A sound analysis". Asking
  for that mark follows README.md's rule of 800 km, but the + then tells the student that it's real.
- How often: I went uphill or downhill from every + on all 2,997 charts. The others are on ridges, at
  (1190, 1193) on C66 and (2088, 740) on C128. C66 marks the student down in the same way. Every
  other + is within 45 km of a real center.

**7. On a few charts, one reading is printed over another.**

- Input: open B925 on a phone, 390 pixels wide, and look at Elvik (211, 1073) and Harra (596, 1117).
- Right: both readings can be read, since they're what the student draws from.
- Seen: Harra's 1025.1 covers the ".2" of Elvik's 1023.2. At 1400 pixels wide it still runs into the
  2. Readings also overlap on C639 (Dunmar and Eskin), C740 (Skarn and Amrock) and B821 (Selby and
  Wick), by a quarter of their width or more on the phone. I found none worse on the 2,997.

### For the owner to decide

- **Should a double click at the end of a line jam the next one?** On A1, click a 1008 line through
  (650, 0), (1900, 400), (1750, 1300), (1480, 2300) and (2000, 2480), and double-click at (4000, 2300).
  That leaves an unfinished line of one point on its end, which rule 1 allows. Choose 1004, and each
  click, even at (3500, 1900), is told "A 1004 line can't cross the 1008 line", until the point is
  dropped.
- **Should choosing a pressure relabel an unfinished line without a word?** It's also how one tints
  the readings. Begin a 1012 line, choose 1000, and draw elsewhere. The page says "The unfinished 1000
  line was dropped", and one Undo brings it back as 1000. Neither README.md nor the guide says so.
- **Should a second touch throw away a long stroke?** Draw most of a ring with a finger, and brush the
  chart with another. The stroke goes, with no message, and Undo is disabled. A pen draws nothing
  while a touch rests on the chart. The touches and the pen were emulated.
- **May a code's chart change to mend bug 6?** Rule 5 says that it never does, and its hashes take in
  the true centers.

### Tried, with nothing found

- On all 2,997 charts, the pencil's smoothing gives no true line a tip, and the faulty reading is
  always across a level from the truth.
- On 600 charts, each true line that fits was mislabeled by 4 and by 8 hPa in the whole drawing, and
  was always told its true label. Pressing "Move it for me" over and over always came to an end, on
  2,867 lines that were 1.5 hPa out.
- Shortcuts after the focused button has gone, and while a dialog is open. Escape in each dialog.
  Back while Hand in is asking. A relabel that's refused.
- Clicks while zoomed, after panning by keyboard and after a resize, at three window shapes. A phone
  on its side. Nudging among all of C832's lines, which have the most points, at 18 ms a move.
- Odd codes in the address. A reload straight after a stroke. Back to a cached page after another tab
  has changed the work. Blocked storage, which the page reports.
