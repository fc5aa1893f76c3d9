# Isobars by Hand

A web page for learning to analyze a surface weather chart. It invents a pressure field, and plots
about fifty station reports with their winds. One of the barometers is wrong. You pencil in the
isobars, mark the highs and lows, and circle the station that you doubt. The debrief lists what's
missing or impossible, and then fades in the true field under your drawing.

It's written in Stet, whose pages are experimental, and has only been tried in Chromium. There's no
server.

    stet run --watch    # serves it at http://127.0.0.1:8080
    stet test           # runs the tests, some of which need Chromium
    stet prove          # proves the claims
    stet release        # writes the site to site/dist

## Using it

- **Draw.** Choose a pressure above the chart, which tints the readings blue or orange. Drag between
  the two colors, or click from point to point. You can lift the pencil and carry on from a loose
  end. Each line is checked as soon as it closes or runs from edge to edge.
- **Mend.** Nudge bends a line, and the list beside the chart relabels or erases one.
- **Hand it in.** Point at a finding to see it on the chart. The slider fades the true field.
- **Charts** has three difficulties, with 999 charts each. A code such as B417 always gives the same
  one and is in the address, so a class can share a link. Your work on each is kept in the browser.
- **Guide** explains the symbols and the keys. All but Nudge can be done with the keyboard. On a
  touch screen, two fingers zoom and pan.

## The rules that it keeps

1. Lines of different pressure never cross or touch. The pencil stops at such a line.
2. Each line closes, or has both ends on the chart's edge. Until then it's a draft, and doesn't count.
3. A drawing is accepted just when it's consistent with the sound reports. The hidden field plays no
   part in that.
4. The faulty report never counts against a line.

The brief leaves these open, and they're decided so:

- Isobars are 4 hPa apart. The page offers the levels up to one beyond the chart's readings.
- *Consistent* means that for each level, and any two sound stations or lines, an odd number of that
  level's lines part the two if the level is between their pressures, and otherwise an even number.
  So an extra ring that no report rules out is accepted, and one that skips a level isn't.
- Lines of the same pressure may cross, as they do at a col.
- A high or a low is right within 400 km of a report that's the highest or lowest for 800 km around,
  or in an innermost ring of your own that makes a center of that kind. One that's within 450 km of
  the edge needn't be marked.
- You can go back to the pencil after the debrief, though you'll have seen the answers.

## What's proved

The claims are in site/src/rules. They hold for every call that returns.

- Rules 1 and 2 hold for all work that the page can hold, whether it's drawn, nudged, relabeled or
  loaded. Rule 1 covers drafts too. The test for two segments never misses a point that they share.
- A draft or a new line is refused only if that test finds it meeting a line of another pressure.
- Rule 3: the debrief's answer is just the definition above. So an accepted drawing leaves out no
  line that has to pass between two sound stations, and no line of a consistent drawing is faulted
  once the whole drawing is there. Until then, one can be. On C781, a 1024 ring round Ulva alone
  "passes on the wrong side of Korsk", and then fits when a second ring goes round Korsk.
- Rule 4: the spoiled report is left out of the sound ones, and each line's verdict and the whole
  review stay the same whatever it reads and wherever it stands.
- Smoothing keeps a line's label, and never moves it past a station. That's checked on every call,
  and the line is left as it was drawn if the check fails.

## What's only tested

- That segments which don't meet are never said to, against a search on a small grid.
- That the definition of *consistent* is the right one, against a model with no geometry in it, and
  on contours of fields other than the hidden one.
- That the debrief lists a missing or a faulty line just when it doesn't accept the drawing, and
  which fault it names. Judging the highs and lows.
- That each of the 2,997 codes gives a chart. A chart is only used once its true field has passed
  the debrief, with no true line faulted when it's drawn alone.
- The page itself: gestures, Undo, saving, two tabs at once, and what it draws and says.

## The code

| Folder in site/src | What it has |
|-|-|
| rules | Geometry, isobars, drafts and the checks, with no vars or views |
| weather | The invented field, its stations, contours and coast |
| desk | The page's state, and what the tools and keys do to it |
| views | The chart and the panels, each with its style sheet |

It uses Stet's look, icons, dialog, tooltips, shortcuts, extra/undo and extra/gestures, and the zoom
rules and buttons of extra/zoomable. These were left out:

- extra/zoomable's own frame pans on a drag, and here a drag has to draw.
- extra/data_table, since the lines and findings are short lists of sentences, with no columns to
  sort or filter.
- Toasts, since a verdict should stay beside the chart until the next stroke, and not cover it.
