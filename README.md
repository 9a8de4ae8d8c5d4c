# The Window Seat

Gaze from a train on an endless line. The page makes up a country of hills, lakes and mountains,
surveys a railway across it from town to town, and rides it, painting the view on a 2D canvas.
A church that you glimpse across the vale is often a station five or ten minutes later.

It's written in Stet, whose pages are experimental. It has only been tried in Chromium.

    stet run --watch    # serves it at http://127.0.0.1:8080, and needs Node 22.15 or later
    stet test           # the page tests need Chromium
    stet prove

## Riding

| To | Do this | Or press |
|-|-|-|
| Turn your head, and then lean out | Drag the view | The arrows, and 0 to sit back |
| Look closer | Scroll or pinch | + and - |
| Take the other window | Change sides | S |
| Speed up the day, and the train with it | 1×, 4× or 16× | 1, 2 or 3, and P to pause |
| Note a landmark | Tap it, or its ring | N |
| See where it reappeared, and the survey's map | Diary | D |
| Ride through another country | The signpost button | |

The strip under the window is the line ahead, seen from the side. The browser keeps your place and
your diary for each of the 9,999 lines.

## Its rules

These are proved:

- **The line is never steeper than 1 in 40** from one surveyor's peg to the next, which are a chain
  (22 yards) apart. It never runs into itself, and its rails stay above the water.
- **Cuttings, bridges and tunnels follow from the ground** that's recorded at each peg. Water, or a
  drop of over 11 meters, gets a bridge. Ground over a meter above the rails gets a cutting, and
  over 14 meters a tunnel.
- **A landmark has one name and one position.** Each plot of land has at most one, which is the
  same wherever the train has been, and no two plots' landmarks share a position.
- **Mileposts count up by one.** The list of posts for any stretch of line has no gaps or repeats,
  misses none at either end, and puts each at its true distance. Pegs are numbered without gaps too.
- **The diary has no landmark twice.** Recording a reappearance or an arrival changes no first
  sighting and no other entry, and crossing one out keeps the rest.

The proofs are about calls that return. They don't rule out a panic.

These are only tested:

- That a peg records the ground that's really there, and that the curve which the train follows
  between pegs keeps the same slope limit.
- That the survey reaches each town, and builds a route that's no dearer than those it turned down.
- That a landmark is painted on its true bearing from every angle, and each milepost with its number.
- That most towns' churches can be seen over five minutes before the train stops there.
- Which landmarks count as in view, and when one has reappeared.
- The train's running, saving and resuming, the controls, the charts and the figures that it shows.

## Choices that you may notice

- A landmark has reappeared if it's back in your window after a quarter of a mile out of it, whether
  a hill hid it or you looked away. Ground and tunnels hide a landmark's ring, but trees, houses and
  the train don't.
- Far buildings are drawn larger and clearer than life. Place names come round again after about
  100 miles.
- An hour of daylight takes 100 seconds, and an hour of night 25. The train waits while its tab is
  hidden, and starts paused if your device asks for less motion.
- Two tabs share one diary. The place that's kept is that of the tab which moved last.
- A device that can't keep up gets coarser hills and fewer trees.

## The code

All of it is in site/src. Only page/ and app.stet have vars or views.

| | |
|-|-|
| land/ | The country, its landmarks and their names. It knows nothing of the railway. |
| railway/ | survey.stet proposes a route, and line.stet lays it and keeps the rules. |
| scene/ | Turns a moment of the journey into a list of plain shapes. |
| diary/, charts/ | The diary's rules, and the geometry of the map and the section. |
| page/ | The state, the views, and the painter that puts shapes on the canvas. |

The page uses Stet's look, icons, dialog, toasts, tooltips, shortcuts and extra/gestures. It leaves
extra/zoomable, because the view is a turning head and not a picture with edges, and the map is a
small inset that follows the train. It leaves extra/panes, because the diary has one useful width,
and the dialog's `Sheet`, which is modal, because you go on looking and tapping while the diary is open.
