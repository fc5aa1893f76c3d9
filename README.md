# Isobars by Hand

A web page for learning to analyze a surface weather chart. It invents a pressure field, and plots
about fifty station reports with their winds. One of the barometers is wrong. You pencil in the
isobars, mark the highs and lows, and circle the station that you doubt. The debrief lists what's
missing or impossible, and then fades in the true field under your drawing.

It's written in Stet, whose pages are experimental, and has only been tried in Chromium. There's no
server.

    stet run --watch    # serves it at http://127.0.0.1:8080
    stet test           # runs the tests, some of which need Chromium; --scripts adds site/test
    stet prove          # proves the claims
    stet release        # writes the site to site/dist

## Using it

- **Draw.** Choose a pressure above the chart, which tints the readings blue or orange. Drag between
  the two colors, or click from point to point. You can lift the pencil and carry on from a loose
  end. Each line is checked as soon as it closes or runs from edge to edge. A stroke that begins
  elsewhere, or the example, drops an unfinished line. The page says so, unless that was a single
  point, and Undo brings it back. A double click at either end of a line does just what one click
  does.
- **Mend.** Nudge bends a line, and the list beside the chart relabels or erases one. Start over
  asks first, since Undo doesn't outlast a reload or a change of chart.
- **Polish.** A line that fits may have tips under its verdict, on its spacing or on the wind. Point
  at one, or give it the focus, to see its places on the chart and which way to move or turn.
  "Move it for me", on a spacing tip, moves the line at the place that the tip names.
- **Hand it in.** Point at a finding to see it on the chart. The slider fades the true field. Any
  tips are listed again, under "To polish".
- **Charts** has three difficulties, with 999 charts each. A code such as B417 always gives the same
  one and is in the address, so a class can share a link. Your work on each is kept in the browser.
- **Guide** explains the symbols and the keys. All but Nudge can be done with the keyboard. On a
  touch screen, two fingers zoom and pan.

## The rules that it keeps

1. Lines of different pressure never cross or touch. The pencil stops at such a line.
2. Each line closes, or has both ends on the chart's edge. Until then it's a draft, and doesn't count.
3. A drawing is accepted just when it's consistent with the sound reports. The hidden field plays no
   part in that.
4. The faulty report never counts against a line.
5. A code gives the same chart in every version, since links and saved work rely on it.
6. The debrief lists every gap, except at a station that it already says that level passes on the
   wrong side of.
7. Tips, and the remark on believing the faulty report, change no verdict, finding, outcome,
   headline or chart.
8. The hidden field and the faulty report play no part in any tip.
9. On every chart, the true lines get no tip and no remark.
10. One Undo puts back exactly what a press of "Move it for me" changed.
11. The hidden field and the faulty report play no part in where that press takes the line, or in
    whether it's refused.
12. That press never makes an accepted drawing refused.

The brief leaves these open, and they're decided so:

- Isobars are 4 hPa apart. The page offers the levels up to one beyond the chart's readings.
- *Consistent* means that for each level, and any two sound stations or lines, an odd number of that
  level's lines part the two if the level is between their pressures, and otherwise an even number.
  So an extra ring that no report rules out is accepted, and one that skips a level isn't.
- Lines of the same pressure may cross, as they do at a col. So may a line and itself.
- A station that a line runs exactly through counts as just west of it, or just south where the line
  runs due east and west. So the line may fit.
- A reading that's exactly on the chosen level is tinted as a higher one, since only the faulty
  report can be.
- A verdict is on the drawing as it stands, so it can change when another line is drawn or erased.
- To find what's missing, wrong labels are first put right, and lines that nothing calls for are set
  aside. A *gap* is then two neighboring sound stations, one below a level and one above, that no
  line of that level parts. A level's gaps make one finding, and each is dotted on the chart.
- A high or a low is right within 400 km of a report that's the highest or lowest for 800 km around,
  or in an innermost ring of your own that makes a center of that kind. A ring makes none if it's
  faulted, or if a reading in it calls for another ring. It still makes one if it's only faulted by
  the check of stations within 200 km, below. A center that's within 450 km of the edge
  needn't be marked, and doesn't count for a mark that's within 400 km of a center further in.
- A wrong mark that's at most 800 km from the report of a center of its kind that has to be marked is
  told that it's too far from the nearest such center, even if another mark has found that one. Any
  other is told that the reports show none near its nearest station.
- Where one innermost ring holds two centers, as on B30, one mark finds both.
- The debrief's red words and letters keep off the stations' words, and the faulty note names its
  station. A station's words make way for an H or an L, which stays where it was put. Where there's
  no clear place, a name is given up before a reading, and the stations are drawn on top.
- You can go back to the pencil after the debrief, though you'll have seen the answers.
- A true center's + is drawn over everything else. During the debrief, a station's words and the red
  notes keep off it where there's room.

### Double clicks

Straight after a click has finished a line, or brought one end of an unfinished line to the edge,
another within 25 km of that click does nothing. The chart, the words under it and Undo stay as the
first click left them. After anything else, a click there starts a line or carries one on as usual.
The tickets leave these open, and they're decided so:

- Time plays no part, and a third click does nothing either. Enter counts as a click.
- The second click may slip by 60 km, as any may. A longer drag from there draws. It goes straight
  for its first 60 km if the click finished a line, and otherwise follows the pointer all the way.
- The first may slip as far, even where that draws a short stroke, as it does close to a loose end.
  The 25 km are measured from where it was pressed.
- A click that begins a line on the edge has put one end there, so it counts. One that's stopped by
  a line of another pressure doesn't, and nor does one that leaves a loose end inside the chart.
- "Anything else" takes in zooming, the focus leaving the chart, and a change from another tab.

### The wrong side

- **Which stations are blamed.** Take the neighbors that the line passes between, counting each
  station once, and try the higher pressure on one side of the line and then on the other. If one way
  leaves fewer of them on the wrong side, and also fewer hPa in all between those readings and the
  level, it goes by that way. Of each two neighbors that it wrongly parts, it then "passes on the
  wrong side of" one.
- Otherwise it "passes between" two neighbors that it wrongly parts, the lower first. That's a fault
  too, and hides no gap in the debrief.
- **Stations close by.** A line that would fit is also checked against each sound station at most
  200 km from it, taking its level's other lines into account. Stations further off are left to the
  debrief.

The ticket for these leaves the following open, and they're decided so:

- A station close by only counts against a line that parts it from one that belongs on the same
  side, among the neighbors that the line passes between. That keeps a right line from being blamed
  for a station that another line of its level has wrong.
- A line that runs straight through a col has the higher readings first on one side and then on the
  other. Its stations are weighed as above, with its level's other lines counted. If neither way is
  better, it "passes between" a station close by and another, which needn't be neighbors.

### Tips

Tips are advice, and never faults. Only a finished line that isn't faulted gets any. It's judged at
each pair of neighboring sound stations, at most 600 km apart, with one reading below its level and
one above, where it crosses the straight way between them just once.

A wind implies an isobar that runs 15° clockwise from its arrow. Pressure rises square to that, on
the wind's right, by 1 hPa in 1300 ÷ knots km.

- **Spacing.** The pressure at the crossing is estimated straight from the two readings, and by the
  cubic that also has the slopes that the two winds imply. If both are more than 1 hPa below the
  level, the line is too near the lower station, and if both are more than 1 hPa above, the higher.
  The smaller miss is how bad it is.
- **Wind.** This needs two winds of 15 knots or more, at most 60° apart, and a line at least 400 km
  long. The line's course is the straight way from 100 km before the crossing to 100 km after, going
  on round a ring and stopping at an end. It cuts across the wind if that's more than 35° off each
  implied isobar. The smaller angle is how bad it is.
- A line shows its worst tip of each kind, spacing first, and counts its other places of that kind.
  Ties go by the names, alphabetically.
- **Believing the faulty report.** Of the levels that are strictly between its true pressure and its
  reading, and more than 2 hPa from the true one, the debrief names the furthest from the truth that
  has the station on the reading's side. That's only for an accepted drawing.

The ticket for tips leaves these open, and they're decided so:

- A tie goes by the name that the tip says first, and then by the other. Misses and angles are
  compared to a millionth of a hectopascal or of a degree.
- The true pressure is the one that the debrief gives, to a tenth. So 1008 is no more than 2 hPa
  from a station that "is really 1006.0".
- A wind of 1 or 2 knots is plotted as calm, but still implies its slight slope.
- Where a line only touches the way between two stations, they count as just west of it, or just
  south, as they do for a verdict. So that's two crossings or none.
- A wind tip's mark turns the line the shorter way, to midway between the two implied isobars.
- A line that loops back, so that its course begins and ends at one spot, has no wind tip there.

### Move it for me

Each spacing tip in the list of lines has this button. Wind tips have none, and nor has the debrief.

- A press deals with the one place that the tip names. It takes the line where it crosses the
  straight way between the two stations, and brings it to where the two readings alone put its level.
  The line bends as it would for that drag with Nudge, and nothing else changes.
- It has to leave every sound station, and every line of another pressure, on the side that it was
  on. Otherwise nothing moves, and the page names the first such station alphabetically, or failing
  that a line. The refusal for meeting a line comes first. Nudge has no such rule.
- The move is saved, and is one step for Undo and Redo. The line's verdict is then shown under the
  chart. A press that moves nothing says why, and adds no step.
- The button keeps the focus if the line still has a spacing tip. Otherwise the line's label gets it.

Its tickets leave these open, and they're decided so:

- A line goes all the way or not at all. If it would then meet one of another pressure, finished or
  not, it stays where it is.
- An unfinished line of another pressure has to stay on its side too, from its second point on. Of
  several lines that would be passed, the one that was drawn first is named.
- Where a line doubles back close to the crossing, a press takes the part that crosses, though a drag
  with Nudge might catch the other.

## Limits

- A good line can be faulted for one that's still to come, since the reports can't settle whether to
  move a line or add one. On C781, a 1024 ring round Ulva alone "passes on the wrong side of Korsk",
  and fits once a second ring goes round Korsk. So that verdict offers both, as does "Can't be here
  without…". They still count as faults, and are shown at once. More rarely, such a line is told to
  take another label, with no such offer.
- The reports can't always settle which of two stations a line has on the wrong side, and "Passes
  between…" leaves that to the student. Even where one way is better on both counts, it may not be
  the true field's. So a ring that has slid right off its own stations can still blame one that's
  right. On 600 charts, with each true ring slid 200 km in eight ways, 30 of some 18,000 blames did.
- A line can fit with a station on its wrong side, if that's over 200 km from it and the line parts
  it from none of its neighbors. On A3, a 1012 line from (1100, 0) down to (0, 2250) can fit with
  Ystra among the higher readings. The debrief then finds the level missing there.
- A ring round the faulty station is judged as if no station were there. So it may be told that no
  report calls for it, which is a hint.
- The feathers round a wind to 5 knots, and tips go by its exact speed. So winds of 13 or 14 knots
  look like 15, and give no wind tip.
- A ring only closes if it holds at least 9,000 km², which is a circle about 107 km across. A smaller
  one is taken for a slip of the hand, and stays unfinished.
- C66, C128 and C226 each show a + on a ridge or a trough, where the true field has no center. On C66
  and C226, a student who marks just the real centers is told that one isn't marked.
- On a few charts, such as B821, B925, C639 and C740, one reading is printed partly over another.
  It's worst on a phone.
- Choosing a pressure relabels an unfinished line without a word, even if that was only meant to
  tint the readings. One Undo puts the label back.
- A second finger on the chart throws away the stroke in progress without a word, and Undo can't
  bring it back.
- After another tab changes the work, the words under the chart stay as they were. So they may give
  the verdict on a line that's gone, or promise an Undo that's no longer there.
- Saved work that can't be read, as when it's been edited by hand, opens as a blank chart, and the
  next change replaces it.

## What's proved

Nearly all of the claims are in site/src/rules and site/src/weather. They don't rule out a panic or
a hang. What the page passes to the rules, and shows of their answers, is only tested. So are rules
5, 7, 9 and 10.

Two sound stations are *neighbors* if no third is inside the circle that just spans them.

**Crossing (rules 1 and 2)**

- Both rules hold for all work that the page can hold, whether it's drawn, nudged, relabeled or
  loaded. Rule 1 covers drafts too, from their second point on.
- Two segments are said to meet just when they share a point.
- Once a stroke has made a draft or a line, that's refused only if it meets one of another pressure.
  Making one from a stroke is only tested.
- Work that keeps the rules is never refused when it's loaded. Writing and reading its JSON is only
  tested.
- A nudged line keeps its label, and stays closed or open. Its new shape is only tested.

**Acceptance (rule 3)**

- The debrief accepts a drawing just when it's *consistent*, as that's defined above.
- A line parts two points just when the straight way between them crosses it an odd number of times.
  That's for any line, wherever it ends or however it crosses itself, and any points off the edge.
  Apart from ends on the edge, a line lies wholly on one side of any other that it doesn't meet.
- So in an accepted drawing, a ruler laid between two sound stations meets a line of every level
  that's between their readings. The pencil offers all of those levels.
- Smoothing a new line never changes whether the drawing is accepted. It's checked on every call
  that the line keeps its stations and the other levels' lines on the same sides, and it's left as
  it was drawn if that fails.

**Findings**

- On every chart, the debrief lists a faulted or a missing line just when it doesn't accept the
  drawing.
- A line is faulted if it passes between two neighbors and its level's lines are wrong for those
  two. It's also faulted if another level's lines are wrong between it and every sound station.
- And it's faulted over a station within 200 km, if it parts that from one of those neighbors that
  belongs on the same side, and its level's lines are wrong between that station and all of them.
  This check blames no station that's further off. Measuring the 200 km is only tested, and so is a
  line whose neighbors disagree with each other, as at a col.
- **"Fits" promises no more than that,** as the limits say.
- If a level's lines are wrong for any two stations, the level is listed as missing, or one of its
  lines is faulted, or a line is told to take that label.
- Rule 6, both ways: two neighbors are listed just when they're a gap, and no line of that level is
  said to pass on the wrong side of either.
- A line is only called missing between a sound station below its level and one above, where no line
  of that level passes but a faulted one.
- If a line can't be between two stations, or is faulted because it "passes between" them, it does
  pass between them, and both are above its level or both below. If "one is enough" between two, it and another of its level do pass between them.
- If a line "passes on the wrong side of" a station, it parts that one from another that belongs on
  the same side. Which of the two it blames, if either, is only tested.
- If a line is told to take another label, it passes between two stations that need that level.
  That the new label mends it is only tested.
- No line of a consistent drawing is faulted, **once the whole drawing is there.** Until then, one
  can be, as the limits say. Once a line's own level is all drawn and right, it can only be faulted
  because another level's lines are wrong between it and a station.

**The faulty report (rule 4)**

- On every chart, it has the only wrong pressure, and is off by the amount for its difficulty, to
  within 0.5 hPa. The winds are only tested.
- It's plotted with the sound ones, but isn't among them. Whatever it reads and wherever it stands,
  a drawing gets the same verdicts, tips, missing lines and acceptance, and its highs and lows are
  judged the same.

**Tips (rule 8), and believing the faulty report**

- A faulted line gets no tip. Any other's tips come from that line and the sound reports alone.
- A line is judged at just the pairs of stations that the rule gives, and each place of a tip is at
  one of them. A spacing tip needs a miss of over 1 hPa. A wind tip needs an angle of over 35°,
  between winds of 15 knots or more that are at most 60° apart, and names the lower station first.
- A line has at most one tip of each kind, spacing first. It names the worst of its places, and ties
  go by the names.
- The rest is only tested: the misses and angles themselves, which way a tip says to move or turn,
  and that each place that earns a tip gets one.
- "Your lines believe it" is said just when its rule says, and names the level that's furthest from
  the truth. It's never said of lines that would be right if the faulty station had read truly.

**Move it for me (rules 11 and 12)**

- The moved line keeps its label. A ring stays closed, and each end stays on its own edge of the chart.
- The move changes no other line, nor the unfinished one, the marks or the circled station.
- It never makes an accepted drawing refused.
- It's refused just when the line would meet another pressure, or would change sides with a sound
  station or a line of another pressure. A meeting is named first, then the first such station
  alphabetically, and then a line. Which line is named is only tested.
- The hidden field and the faulty report play no part in where the line goes, or in a refusal.
- Where the line lands is only tested.

**Highs and lows**

- No drawing makes one place right for both an H and an L, if it's over 400 km from every report
  that's the highest or lowest around.

**The page**

- Start over only clears the chart after the student has said yes to a question.
- A red note covers a station's words only if it would at every place that's tried, and the same
  goes for a reading. Which places are tried, and how large the words are, is only tested.

## What's only tested

- That the definition of *consistent* is the right one, against a model with no geometry in it, and
  on contours of fields other than the hidden one.
- Which of several true faults a verdict names, and the wording.
- Which stations are blamed, against a plain model on misplaced rings from 60 charts.
- That each mistake is listed just once, which holds for most drawings and not for all. A line that
  strays can get the next line faulted too, or be called missing as well.
- That a level has one "Missing" finding at most.
- The rest of judging the highs and lows. On all 2,997 charts, with the true lines drawn, the true
  centers are right and the other letter on a center is wrong. What a wrong mark is told, all over
  60 charts.
- Tips, against a plain model on bent lines from 60 charts, and by hand at each limit. On a sample of
  charts, a tip never moves a line away from its level in the true field, and the way that a line
  was drawn makes no difference.
- That "Move it for me" brings a line within 5 km of where the readings put it, and rids it of that
  place, on bent lines from 60 charts. That it bends as Nudge does, rule 10, and where the focus goes.
- Rule 7, on the page. The checks and the review are worked out first, and aren't given the tips.
- Rule 9, on all 2,997 charts, both in native code and as JavaScript.
- Rule 5. Hashes pin the stations, winds, fault, centers and true lines of all 2,997 charts, both in
  native code and, in site/test/same-charts.sh, as JavaScript. In the page itself, B417 is held to
  written figures, and to work that was saved on it.
- On all 2,997, that there is a chart, that its stations have different names and are off the edge,
  and that its readings are the field's pressure to the nearest tenth.
- That there's room for every red note, and that words make way for a mark or a +, on a sample of
  charts. Some are measured in Chromium, wide and at a phone's width. The room for words is fixed,
  so in a much wider font they could touch.
- That a double click at either end of a line leaves what one click would, and that no other press is
  lost, on random clicks, slips and drags.
- The page itself: gestures, double clicks, Undo, saving, two tabs at once, and what it draws and says.

One more thing is checked whenever a chart is made: its true field passes the debrief, and none of
its true lines is faulted when it's drawn alone.

## The code

| Folder in site/src | What it has |
|-|-|
| rules | Geometry, isobars, drafts, the checks and the tips, with no vars or views |
| weather | The invented field, its stations, contours and coast |
| desk | The page's state, and what the tools and keys do to it |
| views | The chart and the panels, each with its style sheet, and where the words go |

In rules, meeting.stet and sides.stet hold only proofs.

It uses Stet's look, icons, dialog, tooltips, shortcuts, extra/undo and extra/gestures, and the zoom
rules and buttons of extra/zoomable. These were left out:

- extra/zoomable's own frame pans on a drag, and here a drag has to draw.
- extra/data_table, since the lines and findings are short lists of sentences, with no columns to
  sort or filter.
- Tooltips for tips, since a tip has to be read at once, without pointing at anything.
- Toasts, since a verdict should stay beside the chart until the next stroke, and not cover it.
