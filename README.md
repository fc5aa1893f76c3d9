# Isobars by Hand

This is a web page for learning to analyze a surface weather chart. It invents a pressure field, and
plots about fifty station reports with their winds. One of the barometers is wrong. You pencil in
the isobars, which are lines of equal pressure, mark the highs and lows, and circle the station that
you doubt. The page checks each line as you draw it. When you hand the chart in, a debrief lists
what's missing or impossible, and then fades in the true field under your drawing.

## Starting it

You need Stet, and node 22.15 or later. Run this in the project's folder, and open
http://127.0.0.1:8080 in a browser.

    stet run --watch

Stet's pages are experimental, and this one has only been tried in Chromium. It needs no server of
its own, so `stet release` writes a site to site/dist that any web host can serve.

## How to analyze a chart

Each station is a dot, with its pressure in hPa and an arrow that flies with its wind.

1. **Choose a pressure** above the chart. The readings below it turn blue, and the rest turn orange.
2. **Draw a line between the two colors,** by dragging or by clicking from point to point. You can
   lift the pencil and carry on from a loose end. Once the line closes in a ring or runs from edge
   to edge, its verdict appears under the chart and in the list beside it.
3. **Mend it if it's faulted.** Nudge bends a line, and the list lets you relabel or erase one.
4. **Polish it if you like.** A line that fits may have tips under its verdict. Point at one, or give
   it the focus, to see where the line should move or turn. "Move it for me" follows a spacing tip.
5. **Mark the highs and lows, and circle the suspect station,** with the High, Low and Suspect tools.
6. **Hand it in.** Point at a finding to see it on the chart, and use the slider to fade the true
   field. You can then go back to the pencil, though you'll have seen the answers.

You needn't match the hidden field. Any drawing that agrees with the sound reports is accepted.

The Charts button offers three difficulties, with 999 charts each. A chart's code, such as B417, is
in the address, so a class can share a link. Your work on each chart is kept in the browser. The
Guide button explains the symbols and the keys, which can do everything but Nudge. On a touch
screen, two fingers zoom and pan.

### A worked example

Open http://127.0.0.1:8080/?chart=A1, and press Start over if you've drawn on it before. A station is
inside a ring if its dot is. Your lines may get tips along the way, which you can ignore.

1. Press "Draw the first one for me". A 1008 line appears, from the top edge to the right edge.
2. Choose 996. Only Kaldo (994.3) is blue. Click about halfway from Kaldo to each of Ystra, Bodrin,
   Varn, Corvik and Garvo, and then click your first point again. The ring closes, and the page says
   "996 hPa. Fits the reports on either side."
3. Choose 1000. Now Ystra, Varn, Corvik and Garvo are blue too. Make a mistake on purpose: drag a
   ring round the first that takes in Ystra, Varn and Garvo, but passes just above Corvik. The page
   says "1000 hPa. Passes on the wrong side of Corvik (999.6). Move it, or draw another 1000 line
   there."
4. Choose Nudge, press on the ring above Corvik, and drag it down until Corvik is inside. The page
   says "1000 hPa. Fits the reports on either side."
5. Choose 1004, and ring the nine blue stations. The new ones are Oban, Bodrin, Halden and Morva.
6. Choose 1016, and ring the two orange stations, Holt and Kirna.
7. Choose 1012, and draw a wider ring that adds Tolva, Harra, Wyre, Rask and Skarn, keeping clear of
   the chart's edge. Grisby (1015.9) is orange too, but leave it alone. It reads far higher than its
   neighbors, and no winds circle it.
8. Choose Low and click Kaldo, choose High and click Kirna, and choose Suspect and click Grisby.
9. Press "Hand in for the debrief". The page says "A sound analysis. Pin it up.", and further down,
   "Grisby (1015.9) read 9.3 hPa too high. It wasn't counted against any line."

## What's proved

A proof covers every chart and every drawing, but doesn't rule out a panic or a hang. What the page
passes to the rules, and shows of their answers, is only tested. The words in italics are defined
under [The rules](#the-rules).

**Lines**

- Lines of different pressure never meet, and each closes or reaches the edge, whether it's drawn,
  nudged, relabeled or loaded. Nor does an unfinished line meet another pressure, from its second
  point on. Two segments are said to meet just when they share a point.
- Once a stroke has made a line, finished or not, that's refused only if it meets another pressure.
  Making one from a stroke is only tested.
- Work that keeps these rules is never refused when it's loaded. Its JSON is only tested.
- A nudged line keeps its label, and stays closed or open. Its new shape is only tested.

**Acceptance**

- The debrief accepts a drawing just when it's *consistent*. On every chart, it lists a faulted or a
  missing line just when it doesn't accept the drawing.
- A line parts two points off the edge just when the straight way between them crosses it an odd
  number of times, wherever it ends and however it crosses itself. Apart from ends on the edge, a
  line lies wholly on one side of any other that it doesn't meet.
- So in an accepted drawing, a ruler laid between two sound stations meets a line of every level
  that's between their readings. The pencil offers all of those levels.
- Smoothing a new line never changes whether the drawing is accepted. It's checked on every call
  that the line keeps its stations and the other levels' lines on the same sides, and it's left as
  it was drawn if that fails.

**Verdicts and missing lines**

- A line is faulted if it passes between two *neighbors* and its level's lines are wrong for those
  two. It's also faulted if another level's lines are wrong between it and every sound station.
- It's faulted over a station within 200 km too, if it parts that from one of those neighbors that
  belongs on the same side, and its level's lines are wrong between that station and all of them.
  This check blames no station that's further off. Measuring the 200 km is only tested, and so is a
  line whose neighbors disagree with each other, as at a col. **"Fits" promises no more than that.**
- No line of a consistent drawing is faulted, **once the whole drawing is there.** Once a line's own
  level is all drawn and right, it can only be faulted because another level's lines are wrong
  between it and a station.
- If a line "can't be here" between two stations, or "passes between" them, it does pass between
  them, and both are above its level or both below. If "one is enough" between two, it and another
  of its level do pass between them.
- If a line "passes on the wrong side of" a station, it parts that one from another that belongs on
  the same side. Which of the two it blames, if either, is only tested.
- If a line is told to take another label, it passes between two stations that need that level.
  That the new label mends it is only tested.
- If a level's lines are wrong for any two stations, the level is listed as missing, or one of its
  lines is faulted, or a line is told to take that label.
- Two neighbors are listed just when they're a *gap*, and no line of that level is said to pass on
  the wrong side of either. No line of that level passes between them but a faulted one.

**The faulty report**

- On every chart, it has the only wrong pressure, and is off by the amount for its difficulty, to
  within 0.5 hPa. The winds are only tested.
- It's plotted with the sound reports. Whatever it reads and wherever it stands, a drawing gets the
  same verdicts, tips, missing lines and acceptance, its highs and lows are judged the same, and
  "Move it for me" does the same. None of those is given the hidden field.
- "Your lines believe it" is said just when its rule says, and names the level that's furthest from
  the truth. It's never said of lines that would be right if the faulty station had read truly.

**Tips, and "Move it for me"**

- A faulted line gets no tip. Any other's tips come from that line and the sound reports alone.
- A line is judged at just the pairs of stations that the rule gives, and each place of a tip is at
  one of them. A spacing tip needs a miss of over 1 hPa. A wind tip needs an angle of over 35°,
  between winds of 15 knots or more that are at most 60° apart, and names the lower station first.
- A line has at most one tip of each kind, spacing first. It names the worst of its places, and ties
  go by the names. The misses and angles themselves are only tested. So are which way a tip says to
  move or turn, and that each place that earns a tip gets one.
- A move never makes an accepted drawing refused, and changes nothing but its own line. That keeps
  its label, and stays closed or keeps each end on its own edge. Where it lands is only tested.
- A move is refused just when the line would meet another pressure, or would change sides with a
  sound station or a line of another pressure. A meeting is named first, then the first such station
  alphabetically, and then a line. Which line is named is only tested.

**Marks, and the page**

- No drawing makes one place right for both an H and an L, if it's over 400 km from every report
  that's the highest or lowest around.
- Start over only clears the chart after the student has said yes to a question.
- A red note covers a station's words only if it would at every place that's tried, and the same
  goes for a reading. Which places are tried, and how large the words are, is only tested.

## What's only tested

- **All 2,997 charts** are held to hashes of their stations, winds, fault, centers and true lines,
  both in native code and as JavaScript. Each one's stations have different names, are off the edge
  and read the field to the nearest tenth. With the true lines drawn, there's no tip and no remark,
  the true centers are right, and the other letter on a center is wrong. In the page itself, B417 is
  held to written figures, and to work that was saved on it.
- **The definition of consistent** is compared with a model that has no geometry in it, and is tried
  on the contours of fields other than the hidden one.
- **On 60 charts,** plain models check which stations are blamed and which tips are given. "Move it
  for me" brings a line within 5 km of where the readings put it, and rids it of that place. Wrong
  marks are tried all over each chart.
- **Tips** are tried by hand at each limit. On a sample of charts, a tip never moves a line away from
  its level in the true field, and the way that a line was drawn makes no difference.
- **Examples** check which of several true faults a verdict names, the wording, the rest of judging
  the highs and lows, and that a level has one "Missing" finding at most.
- **Words on the chart** find room on a sample of charts. Some are measured in Chromium, on a wide
  screen and at a phone's width.
- **Double clicks** are compared with single ones, on random clicks, slips and drags.
- **The page's tests** cover gestures, Undo, the focus, saving, two tabs at once, what the page draws
  and says, and the worked example above. They also show that a tip or a remark changes no outcome,
  and that a move bends a line as Nudge does.

One more thing is checked whenever a chart is made. Its true field passes the debrief, and none of
its true lines is faulted when it's drawn alone.

## The rules

These must always hold.

1. Lines of different pressure never cross or touch, and the pencil stops at such a line. Lines of
   one pressure may cross, as they do at a col, and so may a line and itself.
2. Each line closes, or has both ends on the chart's edge. Until then it doesn't count.
3. A drawing is accepted just when it's *consistent* with the sound reports. That means that for each
   level, and any two sound stations or lines, an odd number of that level's lines part the two if
   the level is between their pressures, and otherwise an even number. So an extra ring that no
   report rules out is accepted, and one that skips a level isn't.
4. The hidden field and the faulty report play no part in a verdict, in acceptance, in a tip or in
   what "Move it for me" does. So the faulty report never counts against a line.
5. A code gives the same chart in every version, since links and saved work rely on it.
6. The debrief lists every gap, except at a station that it already says that level passes on the
   wrong side of.
7. Tips, and the remark on believing the faulty report, change no verdict, finding, outcome,
   headline or chart. On every chart, the true lines get neither.
8. "Move it for me" never makes an accepted drawing refused, and one Undo puts back exactly what it
   changed.

### Drawing

- Isobars are 4 hPa apart. The page offers the levels up to one beyond the chart's readings, and a
  chart opens with the middle one chosen. A reading that's exactly on the chosen level, as only the
  faulty one can be, is tinted as a higher one.
- A ring only closes if it holds at least 9,000 km², which is a circle about 107 km across. A smaller
  one is taken for a slip of the hand, and stays unfinished.
- A stroke that begins away from an unfinished line drops it, and so does "Draw the first one for
  me". The page says so, unless that was a single point, and Undo brings it back.
- Choosing a pressure relabels an unfinished line without a word, and one Undo puts the label back.
- A second finger throws away the stroke in progress without a word, and Undo can't bring it back.
- Nudge and the eraser reach 110 km.
- Start over asks first, since Undo doesn't outlast a reload or a change of chart.

### Double clicks

A double click at either end of a line does just what one click does. After a click has finished a
line or put an end of it on the edge, any more within 25 km of where it was pressed change nothing:
not the chart, the words under it or Undo. Time plays no part, and Enter counts as a click.

- A click that begins a line on the edge counts. One that another pressure stops doesn't, and nor
  does one that leaves a loose end inside the chart.
- Either click may slip by 60 km, even where the first is then drawn as a short stroke.
- A longer drag from there draws. It goes straight for its first 60 km if the click finished a line,
  and otherwise follows the pointer all the way.
- After anything else, a click there starts a line or carries one on. That includes zooming, the
  focus leaving the chart, and a change from another tab.

### Verdicts and gaps

Two sound stations are *neighbors* if no third is inside the circle that just spans them. A station
that a line runs exactly through counts as just west of it, or just south where the line runs due
east and west. A verdict is on the drawing as it stands, so another line can change it.

- **Which stations are blamed.** Take the neighbors that the line passes between, counting each once,
  and try the higher pressure on each side of the line in turn. If one way leaves fewer of them on
  the wrong side, and also fewer hPa in all between those readings and the level, it goes by that
  way. The line then "passes on the wrong side of" one of each two neighbors that it wrongly parts.
  Otherwise it "passes between" two of those, the lower first, which is a fault that hides no gap.
- **Stations close by.** A line that would fit is also checked against each sound station within
  200 km, with its level's other lines counted. Such a station only counts if the line parts it from
  one of those neighbors that belongs on the same side, so a right line isn't blamed for another's
  mistake. The two ways are weighed as above. If neither is better, as for a line straight through a
  col, it "passes between" a station close by and another, which needn't be neighbors.
- **Gaps.** The debrief first puts wrong labels right, and sets aside lines that nothing calls for. A
  *gap* is then two neighbors, one below a level and one above, that no line of that level parts. A
  level's gaps make one finding, and each is dotted on the chart.

### Marks and the debrief

- A high or a low is right within 400 km of a report that's the highest or lowest for 800 km around.
  A center that's within 450 km of the edge needn't be marked, and doesn't count for a mark that's
  within 400 km of a center further in.
- A mark is also right in an innermost ring of your own that makes a center of its kind. A ring makes
  none if a reading in it calls for another ring, or if it's faulted by anything but the check of
  stations close by. Where one such ring holds two centers, as on B30, one mark finds both.
- A wrong mark that's at most 800 km from the report of a center of its kind that has to be marked is
  told that it's too far from the nearest such center, even if another mark has found that one. Any
  other is told that the reports show none near its nearest station.
- An accepted drawing may be told that it believes the faulty report. Of the levels that are strictly
  between that station's true pressure, to a tenth, and its reading, and more than 2 hPa from the
  true one, the debrief names the furthest from the truth that has the station on the reading's side.
- A station's words make way for an H or an L, which stays where it was put. The debrief's red notes
  keep off those words, and both keep off a true center's +. Where there's no clear place, a name is
  given up before a reading. The stations are drawn over the marks and notes, and the + over
  everything. The faulty note names its station.

### Tips

Only a finished line that isn't faulted gets tips, and the debrief lists them again under "To
polish". A line is judged at each two neighbors, at most 600 km apart, with one reading below its
level and one above, where it crosses the straight way between them just once. A line that only
touches that way crosses it twice or not at all, since the stations count as just west or south.

A wind implies an isobar that runs 15° clockwise from its arrow. Pressure rises square to that, on
the wind's right, by 1 hPa in 1300 ÷ knots km. That holds at 1 or 2 knots, which are plotted as calm.

- **Spacing.** The pressure at the crossing is estimated straight from the two readings, and by the
  cubic that also has the slopes that the two winds imply. If both are more than 1 hPa below the
  level, the line is too near the lower station, and if both are more than 1 hPa above, the higher.
  The smaller miss is how bad it is.
- **Wind.** This needs two winds of 15 knots or more, at most 60° apart, and a line at least 400 km
  long. The line's course is the straight way from 100 km before the crossing to 100 km after, going
  on round a ring and stopping at an end. There's no tip if those are one spot. The line cuts across
  the wind if its course is more than 35° off each implied isobar, and the smaller angle is how bad
  it is. The tip's mark turns the line the shorter way, to midway between those isobars.
- A line shows its worst tip of each kind, spacing first, and counts its other places of that kind.
  Misses and angles are compared to a millionth. Ties go alphabetically, by the name that the tip
  says first and then by the other.

### Move it for me

Each spacing tip in the list of lines has this button. Wind tips and the debrief have none.

- A press deals with the one place that the tip names. It takes the part of the line that crosses
  between the two stations, even if another part doubles back close by, and brings it to where the
  two readings alone put its level. The line bends as it would for that drag with Nudge.
- The line goes all the way or not at all. Unlike a nudge, it has to leave every sound station, and
  every line of another pressure, on the side that it was on. That includes an unfinished line, from
  its second point on. A refusal names a line that it would meet, or else the first station that it
  would pass, alphabetically, or else the earliest drawn of the lines that it would pass.
- A move is saved, is one step for Undo and Redo, and shows the line's verdict under the chart. A
  refusal adds no step.
- The button keeps the focus if the line still has a spacing tip. Otherwise the line's label gets it.

## Limits

- A good line can be faulted for one that's still to come, since the reports can't settle whether to
  move a line or add one. On C781, a 1024 ring round Ulva alone "passes on the wrong side of Korsk",
  and fits once a second ring goes round Korsk. So that verdict offers both, as does "Can't be here
  without…". More rarely, such a line is told to take another label, with no such offer.
- A ring that has slid right off its own stations can blame one that's right, since the better way
  may not be the true field's. On 600 charts, with each true ring slid 200 km in eight ways, 30 of
  some 18,000 blames did.
- A line can fit with a station on its wrong side, if that's over 200 km from it and the line parts
  it from none of its neighbors. On A3, a 1012 line from (1100, 0) down to (0, 2250), in km east and
  south of the top left corner, can fit with Ystra among the higher readings. The debrief then finds
  the level missing there.
- Most mistakes are listed just once, but a misplaced line can get the next line faulted too, or be
  called missing as well.
- A ring round the faulty station may be told that no report calls for it, which is a hint.
- The feathers round a wind to 5 knots, and tips go by its exact speed. So winds of 13 or 14 knots
  look like 15, and give no wind tip.
- C66, C128 and C226 each show a + on a ridge or a trough, where the true field has no center. On C66
  and C226, a student who marks just the real centers is told that one isn't marked.
- On a few charts, such as B821, B925, C639 and C740, one reading is printed partly over another,
  which is worst on a phone. The room for words is fixed, so in a much wider font others could touch.
- After another tab changes the work, the words under the chart aren't updated. So they may give the
  verdict on a line that's gone, or promise an Undo that's no longer there.
- Saved work that can't be read, as when it's been edited by hand, opens as a blank chart, and the
  next change replaces it.

## Open questions for the owner

- Should marks go by the true centers? On A1, an L on Aldby is right, since that's near an extreme
  report by the edge. On B288 and C543, an H close to a true + is wrong.
- May a code's chart change, to mend C66, C128 and C226? Rule 5 says that it may not.
- Should the page speak up when it relabels an unfinished line, throws away a stroke for a second
  finger, or replaces work that it can't read? A pen also draws nothing while a finger is down.
- Should a mouse press of "Move it for me" give the label the focus? The shortcuts then do nothing,
  and Down or End relabels the line.
- Should a good line be red until its partner is drawn, and should one fit if it runs right through
  a station?

## The code

    stet test     # runs the tests, some of which need Chromium; --scripts adds site/test
    stet prove    # proves the claims, nearly all of which are in rules and weather

| Folder in site/src | What it has |
|-|-|
| rules | Geometry, isobars, drafts, the checks and the tips, with no vars or views |
| weather | The invented field, its stations, contours and coast, and tests on real charts |
| desk | The page's state, and what the tools and keys do to it |
| views | The chart and the panels, each with its style sheet, and where the words go |
| testing | The helpers that tests share. The page's own tests are directly in site/src |

In rules, start at survey.stet, which sets the faulty report aside and reviews a drawing. For one
line, checks.stet finds what's wrong, blame.stet chooses what to say, and verdict.stet says what
that means. faults.stet, meeting.stet and sides.stet hold only specs and proofs. Spec functions, and
the plain models in the tests, repeat the code that they check on purpose, so keep them apart.

The page uses Stet's look, icons, dialog, tooltips, shortcuts, extra/undo and extra/gestures, and the
zoom rules and buttons of extra/zoomable. It leaves out these parts:

- extra/zoomable's own frame, since that pans on a drag, and here a drag has to draw.
- extra/data_table, since the lines and findings are short lists of sentences, with no columns to
  sort or filter.
- Tooltips for tips, since a tip has to be read at once, without pointing at anything.
- Toasts, since a verdict should stay beside the chart until the next stroke, and not cover it.
