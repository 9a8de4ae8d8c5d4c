# The Window Seat

Gaze from a train on an endless line. The page makes up a country of hills, lakes and mountains,
surveys a railway across it from town to town, and rides it, painting the view on a 2D canvas.
A church that you glimpse across the vale is often a station five or ten minutes later.

It's written in Stet, whose pages are experimental. It has only been tried in Chromium.

    stet run --watch    # serves it at http://127.0.0.1:8080, and needs Node 22.15 or later
    stet test           # the page tests need Chromium
    stet prove

## Riding

| To | Do this | Or press |
|-|-|-|
| Turn your head, and then lean out | Drag the view | The arrows, and 0 to sit back |
| Look closer | Scroll or pinch | + and - |
| Take the other window | Change sides | S |
| Speed up the day, and the train with it | 1×, 4× or 16× | 1, 2 or 3, and P to pause |
| Note a landmark | Tap it, or its ring | N |
| See where it is now, where it reappeared, and the survey's map | Diary | D |
| Keep your eye on it | Follow, in its entry, and Stop | F |
| Ride through another country | The signpost button | |
| Choose miles or kilometers | The signpost button | |

The strip under the window is the line ahead, seen from the side. The browser keeps your place and
your diary for each of the 9,999 lines.

## Following a landmark

- Each entry says where its landmark is now, hidden or not. It's "ahead" or "behind" within 45° of
  the train's heading or of straight back. It's "Left behind", and can't be followed, if it's both
  west of the train and too far off to be drawn.
- You follow one landmark at a time, and only one that's in this line's diary. F takes the nearest
  noted one in view.
- You take its side of the train, and keep it midway across the window as far as you can lean. After
  that you change sides only when it's more than 10° over the line. In a tunnel you sit back.
- Following only moves your head. What's hidden stays hidden, and the plate says so.
- Stop, F, a drag, an arrow, Sit back, Change sides or crossing it out ends it. It ends by itself,
  and you sit back, when the train stops at that church's own station or it's left behind.
- What you follow is saved with that line's place. If it can't be read, or isn't in the diary, you
  follow nothing and keep your place. Your zoom isn't saved.
- The map stays on the train's stretch, so a far landmark's pin may be off its edge.

These are the page's own choices:

- The plate lies at the head of the diary, or in a row under the window if the diary is shut.
- You look up or down only as far as it takes to keep the landmark in the window. Your zoom comes
  back after a tunnel. A pinch only zooms, however lopsided it is.
- A church that you choose while standing at its own station is followed out of it.
- If you change trains while following, you sit on the new line as you did before you began.

## Miles or kilometers

The guide has the choice, which starts at Miles. With Kilometers, every figure is metric.

| | Miles | Kilometers |
|-|-|-|
| A distance under 800 meters, to the nearest ten | 140 yards | 130 meters |
| Any other distance, to the nearest tenth | 1.1 miles | 1.7 km |
| A place in the diary, old or new, rounded down to a tenth | Mile 4.9 | Km 8.0 |
| The yellow plate, rounded down | Mile 4 | Km 8 |
| The posts beside the line, and the numbers on the strip | One a mile | One a kilometer |
| A peak's height, to the nearest foot or meter | 4,846 feet | 1,477 meters |

- The choice takes effect at once, even while you're paused. A notice that was already given keeps
  its words.
- It's saved, and serves every line and tab. If it can't be read, you get Miles and lose nothing else.
- Changing units leaves your place, your diary and what you follow as they were, and changing back
  gives the same words as before. What was saved before there was a choice opens in miles.
- The land, the survey, the gradients and the quarter mile before a reappearance are the same in both.

These are the page's own choices:

- Kilometer posts take the mileposts' place. Each stands at its true distance, which is usually
  between two pegs, and the yellow plate changes as you pass it. One that's a few steps from where the
  train stops is shorter, so that it doesn't hide the station's name.
- The diary records the last peg that you passed, so what you note within 20 meters after post 8 may
  say "Km 7.9".
- A chain is the survey's, of 20.117 meters. A metric distance that's exactly halfway rounds up.

## Its rules

The line is a row of surveyor's pegs, which are a chain (22 yards) apart.

| Rule | What's proved | Where the proof stops, and tests take over |
|-|-|-|
| **The line is never steeper than 1 in 40.** | That holds from each peg to the next. The line never runs into itself or under water, and surveying further never moves a peg. | The curve that the train follows between pegs, and the pegs' spacing. |
| **Cuttings, bridges and tunnels follow from the ground.** | By the ground that a peg records, water or a drop of over 11 meters gets a bridge. Ground over a meter above the rails gets a cutting, and over 14 meters a tunnel. | That a peg records the ground that's really there. That the survey reaches each town, by a route that's no dearer than those it turned down, before any detour. |
| **The line goes round buildings.** | A detour has the same headings as the route that it replaces, in another order. | That the train hits no landmark, and that no station moves. If no order cleared a building the line would go through it, but a search of 40,000 stretches found no such case. |
| **The works that are painted are the survey's.** | When the line is drawn, a bridge goes only where its peg calls for one, a bank never takes a bridge's place, and neither is drawn in a tunnel. | That bridges, piers, banks, cuttings and rails do show, and that there's a portal at each end of a tunnel and nowhere else. |
| **A landmark has one name and one position.** | Each plot of land has at most one, which is the same wherever the train has been. No two plots' landmarks share a position. A journey's landmarks and its railway are in the same country. | That each kind is painted under its ring, on its true bearing. That a new version of the page keeps the same names and positions (see below). |
| **Mileposts count up by one.** | In miles or in kilometers, the list of posts for any stretch has no gaps or repeats, misses none at either end, and puts each at its true distance. No picture draws the same posts twice, or a post of other units than it was asked for. Pegs are numbered without gaps too. | That drawing a post paints its number at its own distance, once on each side of the line, and that none is left unpainted. The strip's numbers, and that the yellow plate gives the last post's. |
| **A place in the diary is rounded down.** | The tenths of a mile or of a kilometer that are worked out for a peg are its true distance along the line, rounded down. | Putting them in words, and the rounding of every other distance and height. That the page uses the units that you chose. |
| **The diary loses nothing but what's crossed out.** | It has no landmark twice. A noted landmark's reappearance is added after its earlier ones, if it's a quarter of a mile or more past the last sighting. Its arrival is recorded once, if it was noted on the way. Neither changes anything else. Crossing out hands back the whole entry and keeps the rest. Restoring puts it back, and if it was noted afresh meanwhile, keeps the earlier note, the arrival and the reappearances of both. The list to show has every entry, furthest first. | That the page records the right sighting in the right line's diary, and never swaps a whole diary for another. The Undo button, the wording, and saving from one tab or two. |
| **A landmark reappears after a quarter of a mile out of view.** | Each look reports just those in view that were last seen 20 chains ago or more, counting from where the watch began if there's no record. Each sighting is remembered for at least that far. A bookmark holds the journey's watch, and a journey that's resumed has its bookmark's. Nothing is in view from a tunnel. | Which landmarks count as in view in the open: none that's off the screen, or behind the ground or the train. That the watch is saved in time and read back, so that a reload or a change of trains leaves the diary as it would have been. |
| **Each line keeps its own place.** | A bookmark is kept unless its line has one that's further on. Keeping it changes no other line's. | When it's saved, and that the journey goes on from it just as it would have. |
| **You only follow a landmark that's in the diary.** | A landmark is given to follow only if the diary has its entry, and it's the one that the land has in that plot. | That the page asks with this line's diary, and stops when the entry is crossed out, here or in another tab. The other ways of stopping. |
| **Following only moves your head.** | The gaze that it aims for is never turned or tilted further than you can by hand, and in a tunnel it's straight out. It changes sides just when the landmark's bearing is more than 10° over the line, and only to the side that the diary gives. | Working out the bearing, and its wording. That the gaze faces the landmark, and that the head turns smoothly to it and keeps up at every pace. |
| **What you follow goes with your place.** | A bookmark holds what its journey follows, and a journey that's resumed follows what its bookmark does. Taking a crossed-out landmark from a saved place changes nothing else in any bookmark. | When it's saved, that damage to it costs nothing else, and that you come back facing it, with the diary as it would have been. |
| **Damage to one entry or bookmark costs no other.** | Of the entries that could be read, a diary gets the first sound one for each landmark, whole, and no unsound one. | Splitting the saved text into entries and bookmarks, and which entries count as sound. |
| **A name covers no other name and no ring.** | A name that's given a place is inside the window, and clear of every ring and every other name. No other ring is nearer to it than its own, except one within 5 pixels of its own. | That names are given places at all, the followed landmark first and then the nearest. The sums for what overlaps what, which the claims share with the code. That the page measures the window and the names, and draws each where it was placed. |
| **A later message doesn't cut short an offer to Undo.** | A new offer is given at least ten seconds, and leaves every earlier offer its time and its entries. | That crossing out makes one. The countdown, that notices leave offers alone, and that Undo puts the entries back. |

The proofs are about calls that return. They don't rule out a panic.

These are only tested:

- That telegraph poles and their wires flash past both windows, while far peaks crawl.
- That most towns' churches can be seen over five minutes before the train stops there, and that a
  station shows its name.
- That no message covers a ring, a name or a control, or shows twice at once, on five sizes of
  screen, down to 320 by 568. That the plate covers none of those, and no message.
- That tunnels and portals show their stonework, and deep cuttings their rock and scrub, and that
  none of it changes which landmarks have rings.
- That the rails, the posts' numbers and the stations' names fit between the strip's top and bottom.
- That changing units leaves your place, your diary and what you follow alone, and that changing back
  gives the same words. That the choice is saved and shared, and that damage to it costs nothing else.
- That a tap on a ring notes that ring's landmark.
- The train's running, the controls, the charts, the figures that the page shows, and that the
  picture's shapes reach the canvas. Most of the scenery's looks, such as the clouds, the trees and
  the engine, have no test.

Saved text is checked at run time, as it's read.

- An entry is left out if it can't be read, names no landmark or has absurd figures: a negative hour
  or distance, a count that a century's riding couldn't reach, a landmark over 100 km away, or an
  arrival before the note. Of two sound entries for one landmark, the first is kept.
- A bookmark restarts its own line if it can't be read, its numbers are absurd, its rails are under
  water, or its train is off the line or waiting between stations. Damage to what it follows costs
  only that.
- **Text that can't be split into lines at all starts afresh.** That's text which isn't JSON, as when
  it's cut short or has lost a quote, or which has no list of lines. It empties every line's diary,
  or restarts every line's journey.

**Don't change the land, its names or the survey.** A saved diary holds only plots and mileages, and
the rest is worked out again, so any such change would rewrite what people have noted.
site/src/places.tests pins every landmark for 110 miles, and every peg for 20 towns, on three lines.
It also pins five stations on each of three lines that have a detour.

## Choices that you may notice

- A landmark has reappeared if it's back in your window after a quarter of a mile out of it, whether
  a hill hid it or you looked away. Ground, tunnels and the train hide a landmark's ring, but trees
  and buildings don't. The quarter mile is saved with your place, so it carries on across a reload or
  a change of trains. For a place that an older version of the page saved, it starts at that place.
- A name goes over its ring, or else beside or under it, and has a tail that points to it. The
  followed landmark chooses first, and then the nearest. A name with no room is left out, and its
  ring stays.
- A sighting gives the side of the line where the landmark stands. When you lean out, that may not be
  your window's.
- Notices take the title's place, one at a time and newest first. News of a reappearance or an
  arrival that's interrupted comes back afterward, though only the latest two wait. The opening hint
  hides while it would be in the way.
- Offers to Undo lie at the foot of the diary, or in a row under the window if it's shut. They
  scroll if there are more than about three, and F8 reaches the top one. Crossing out one name twice
  makes one offer, which puts back both. A message's time stops while you point at it or the guide
  is open.
- The train rises and sinks in the strip, to leave room for the line ahead. Near the strip's top or
  bottom, a number or a name changes to the other side of the rails.
- Far buildings are drawn larger and clearer than life. Place names come round again after about
  100 miles.
- Each mile or kilometer has a post on both sides of the line. Poles stand every third chain, except
  on bridges, in tunnels and at stations.
- Very rarely, a town is too high for the line to climb to. Its station is then a name board in the
  tunnel beneath it. One that's too low has its station on a mound.
- An hour of daylight takes 100 seconds, and an hour of night 25. The train waits while its tab is
  hidden, and starts paused if your device asks for less motion.
- Two tabs share one diary. The place that's kept is that of the tab which has gone furthest, and the
  quarter mile goes with it.
- A device that can't keep up gets coarser hills and fewer trees.

## The code

All of it is in site/src. Only page/ and app.stet have vars or views.

| | |
|-|-|
| land/ | The country, its landmarks and their names. It knows nothing of the railway. |
| railway/ | survey.stet proposes a route, detours.stet takes it round buildings, and line.stet lays it and keeps the rules. |
| scene/ | Turns a moment of the journey into a list of plain shapes. Tests look at those with inspection.tests. |
| diary/, charts/ | The diary's rules, and the geometry of the map and the section. |
| bearing.stet, following.stet | Where a landmark is from the train, and the side and the gaze that keep it in the window. page/follower.stet moves the head by them. |
| units.stet, words.stet | Miles or kilometers, and how figures are worded in each. page/preferences.stet saves the choice. |
| salvage.stet, labels.stet, messages.stet | Reading saved text that may be damaged, finding room for the landmarks' names, and which messages show. |
| page/ | The state, the views, and the painter that puts shapes on the canvas. |

The page uses Stet's look, icons, dialog, tooltips, shortcuts and extra/gestures. It leaves
extra/zoomable, because the view is a turning head and not a picture with edges, and the map is a
small inset that follows the train. It leaves extra/panes, because the diary has one useful width,
and the dialog's `Sheet`, which is modal, because you go on looking and tapping while the diary is open.
It leaves toasts too, and borrows only their look. They float over the page and even over a dialog,
so they'd cover rings or controls on a phone, and they can't be told not to repeat themselves.
