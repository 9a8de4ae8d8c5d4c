# The Window Seat

Gaze from a train on an endless line. The page makes up a country of hills, lakes and mountains,
surveys a railway across it from town to town, and rides it, painting the view on a 2D canvas.
A church that you glimpse across the vale is often a station five or ten minutes later.

It's written in Stet, whose pages are experimental. It has only been tried in Chromium.

    stet run --watch    # serves it at http://127.0.0.1:8080, and needs Node 22.15 or later
    stet test           # the page tests need Chromium
    stet prove

## Riding

| To | Do this | Or press |
|-|-|-|
| Turn your head, and then lean out | Drag the view | The arrows, and 0 to sit back |
| Look closer | Scroll or pinch | + and - |
| Take the other window | Change sides | S |
| Speed up the day, and the train with it | 1×, 4× or 16× | 1, 2 or 3, and P to pause |
| Note a landmark | Tap it, or its ring | N |
| See where it is now, where it reappeared, and the survey's map | Diary | D |
| Keep your eye on it | Follow, in its entry, and Stop | F |
| Ride through another country | The signpost button | |
| Choose miles or kilometers | The signpost button | |

The strip under the window is the line ahead, seen from the side. The browser keeps your place and
your diary for each of the 9,999 lines.

## Taps, gestures and rings

- A tap on a ring or a name goes to that ring's landmark. Any other tap on a part of a building that
  shows notes that building, and the one in front where two overlap. A tap that's on no building may
  miss a ring or a small landmark by a little.
- A drag or a pinch works the same wherever in the window it starts, even on a ring, a name, a notice
  or Sit back. It presses none of those, and never magnifies the page.
- The ground, a tunnel, its portal and the train hide a landmark's ring, but trees and buildings
  don't. A portal's whole mouth hides, and a landmark that shows over it or beside it keeps its ring.
- However close a building is, it has a ring inside the window while it's there and isn't hidden.
- The + key works with or without Shift. Ctrl with + is the browser's.

These are the page's own choices:

- The ground hides a building until its upper third shows, and a far building is in the window once
  its middle is. A peak is just its summit.
- A building is close if it's drawn as high or as long as a quarter of the view's shorter side. Any
  part of it then counts as in the window, and its ring is over whatever shows nearest to its top.
  The ground doesn't hide it while a part of that size shows.
- A tap notes a building that shows too little to have a ring, unless you're in a tunnel. It goes
  through trees, houses and whatever else hides no ring.

## Following a landmark

- Each entry says where its landmark is now, hidden or not. It's "ahead" or "behind" within 45° of
  the train's heading or of straight back. It's "Left behind", and can't be followed, if it's both
  west of the train and too far off to be drawn.
- You follow one landmark at a time, and only one that's in this line's diary. F takes the nearest
  noted one in view.
- You take its side of the train, and keep it midway across the window as far as you can lean. After
  that you change sides only when it's more than 10° over the line. In a tunnel you sit back.
- Following only moves your head. What's hidden stays hidden, and the plate says so.
- Stop, F, a drag, an arrow, Sit back, Change sides or crossing it out ends it. It ends by itself,
  and you sit back, when the train stops at that church's own station or it's left behind.
- What you follow is saved with that line's place. If it can't be read, or isn't in the diary, you
  follow nothing and keep your place. Your zoom isn't saved.
- The map stays on the train's stretch, so a far landmark's pin may be off its edge.

These are the page's own choices:

- The plate lies at the head of the diary, or in a row under the window if the diary is shut.
- You look up or down only as far as it takes to keep the landmark in the window. Your zoom comes
  back after a tunnel, unless you choose another landmark while you're in it. A pinch only zooms,
  however lopsided it is.
- A church that you choose while standing at its own station is followed out of it.
- If you change trains while following, you sit on the new line as you did before you began.

## Miles or kilometers

The guide has the choice, which starts at Miles. With Kilometers, every figure is metric.

| | Miles | Kilometers |
|-|-|-|
| A distance under 800 meters, to the nearest ten | 140 yards | 130 meters |
| Any other distance, to the nearest tenth | 1.1 miles | 1.7 km |
| A place in the diary, old or new, rounded down to a tenth | Mile 4.9 | Km 8.0 |
| The yellow plate, rounded down | Mile 4 | Km 8 |
| The posts beside the line, and the numbers on the strip | One a mile | One a kilometer |
| A peak's height, to the nearest foot or meter | 4,846 feet | 1,477 meters |

- The choice takes effect at once, even while you're paused. A notice that was already given keeps
  its words.
- It's saved, and serves every line and tab. If it can't be read, you get Miles and lose nothing else.
- Changing units leaves your place, your diary and what you follow as they were, and changing back
  gives the same words as before. What was saved before there was a choice opens in miles.
- The land, the survey, the gradients and the quarter mile before a reappearance are the same in both.

These are the page's own choices:

- Kilometer posts take the mileposts' place. Each stands at its true distance, which is usually
  between two pegs, and the yellow plate changes as you pass it. One that's a few steps from where the
  train stops is shorter, so that it doesn't hide the station's name.
- The diary records the last peg that you passed, so what you note within 20 meters after post 8 may
  say "Km 7.9".
- A chain is the survey's, of 20.117 meters. A metric distance that's exactly halfway rounds up.

## Its rules

The line is a row of surveyor's pegs, which are a chain (22 yards) apart.

The proofs are about the code that decides each rule, and the page round that code is only tested.
So for every rule, it's only tested that the page applies it at the right moment, to the right line
and in your units, that it paints and words the answer rightly, and that it saves it and reads it
back, from one tab or two. No proof rules out a panic.

| Rule | What's proved | What else is only tested |
|-|-|-|
| **The line is never steeper than 1 in 40.** | That holds from each peg to the next. The line never runs into itself or under water, and surveying further never moves a peg. | The curve that the train follows between pegs, and the pegs' spacing. |
| **Cuttings, bridges and tunnels follow from the ground.** | Going by the ground that a peg records, water or a drop of over 11 meters gets a bridge. Ground over a meter above the rails gets a cutting, and over 14 meters a tunnel. | That a peg records the ground that's really there. That the survey reaches each town, and picks the cheapest route that it tried, before any detour. |
| **The line goes round buildings.** | Only that a detour is made of the same pieces of track as the route that it replaces, in another order. | That the train misses every landmark, and that no station moves. If no detour cleared a building the line would go through it, but a search of 40,000 stretches found no such case. |
| **The bridges and banks that you see are the survey's.** | A bridge is drawn only where the survey has one, and a bank never takes its place. Neither is drawn in a tunnel. | That bridges, piers, banks, cuttings and rails do show, and that there's a portal at each end of a tunnel and nowhere else. |
| **A landmark has one name and one position.** | Each square of land has at most one landmark, which is the same wherever the train has been. No two landmarks share a position. The landmarks and the railway belong to the same country. | That each kind is painted under its ring, in its true direction. That a new version of the page keeps the same names and positions (see below). |
| **Mileposts count up by one.** | In miles or in kilometers, the posts along any stretch have no gaps or repeats, and each has its true distance. No picture draws a post twice, or mixes the two units. | That every post is painted, at that distance and on both sides of the line. The numbers on the strip and the yellow plate. |
| **A place in the diary is rounded down.** | It's the peg's true distance along the line, rounded down to a tenth of a mile or of a kilometer. | The rounding of every other distance and height. |
| **The diary loses nothing but what's crossed out.** | No landmark has two entries. Adding a note, a reappearance or an arrival changes nothing else. A reappearance is accepted if it's at least a quarter of a mile past the entry's last sighting. An arrival is accepted once, for a church that was noted before its station. Crossing out removes just that entry, and Undo puts it back as it was, though perhaps under another number. If you noted it afresh meanwhile, the two become one entry, with the earlier note, the arrival and every reappearance. The diary lists every entry, furthest down the line first. | Which landmark a tap notes, and where the diary says that you saw it. That stopping at a station records the arrival, unless the entry is crossed out just then. That the page never swaps a whole diary for another. |
| **A landmark reappears after a quarter of a mile out of view.** | A landmark in view counts as back just when it's 20 chains or more since a picture last had it, or since you first boarded if none has. That count goes with your saved place. Nothing is in view from a tunnel. | Which landmarks are in view in the open: none that's off the screen, or behind the ground, a portal or the train, and any close one that shows. That a reload or a change of trains leaves the diary as it would have been. |
| **Each line keeps its own place.** | Saving your place replaces that line's last one, unless that's further on. It changes no other line's. | That the journey goes on from there just as it would have. That a good place is never taken for a damaged one, which would restart its line. |
| **You only follow a landmark that's in the diary.** | A landmark can be followed only while the diary has its entry, and it's the landmark that the entry names. | Each of the ways that following ends. |
| **Following only moves your head.** | It never aims your head further than you can turn or tilt it yourself, and in a tunnel it aims straight out. Once you're following, you change sides just when the landmark is more than 10° over the line, and only to the side that the diary gives. | That what's hidden stays hidden. Working out the landmark's direction, and that your head turns smoothly to face it and keeps up at every pace. |
| **What you follow goes with your place.** | Your saved place holds what you follow, and going on from it follows the same. Crossing that landmark out takes it from the saved place, and changes nothing else there. | That damage to it costs nothing else, and that you come back facing it. |
| **Damage to one entry or saved place costs no other.** | Once the saved text has been split into entries, the diary keeps the first good one for each landmark, whole, and no bad one. Nothing is proved about damaged places. | Splitting the text, and telling good entries from bad. **The rule doesn't hold for text that can't be split:** one lost quote costs every diary, or every place (see below). |
| **A name covers no other name and no ring.** | A name that's given room is inside the window, and clear of every ring and every other name. Its own ring is the nearest to it, apart from any within 5 pixels of that ring. | That names are given room at all, the followed landmark first and then the nearest. Measuring the names, and the sums for what overlaps what, which the proof takes on trust. |
| **A later message doesn't cut short an offer to Undo.** | A new offer starts with at least ten seconds, and takes no time and no entry from an earlier one. | That crossing out makes an offer, the countdown, and that notices leave offers alone. A reload does end every offer. |

The quarter mile is counted from one picture to the next. So on a slow device at 16×, a landmark that
was hidden for less than that may count as back.

These are only tested too:

- That telegraph poles and their wires flash past both windows, while far peaks crawl.
- That most towns' churches can be seen over five minutes before the train stops there, and that a
  station shows its name.
- That no message covers a ring, a name or a control, or shows twice at once, on five sizes of
  screen, down to 320 by 568. That the plate covers none of those, and no message. The exception is
  Stet's own warning that storage is full, which can cover a phone's controls until it's dismissed.
- That tunnels and portals show their stonework, and deep cuttings their rock and scrub, and that
  the rock and scrub hide no ring.
- That the rails, the posts' numbers and the stations' names fit between the strip's top and bottom.
- That changing units leaves your place, your diary and what you follow alone, and that changing back
  gives the same words. That the choice is saved and shared, and that damage to it costs nothing else.
- That a tap on a ring notes that ring's landmark, and a tap on a building the one that's painted
  there. That a close building's ring is inside the window.
- That a drag or a pinch does the same from everything that lies over the view. Touch has only been
  emulated, and not tried on a real phone.
- The train's running, the controls, the charts, the figures that the page shows, and that the
  picture's shapes reach the canvas. Most of the scenery's looks, such as the clouds, the trees and
  the engine, have no test.

Saved text is checked at run time, as it's read.

- An entry is left out if it can't be read, names no landmark or has absurd figures: a negative hour
  or distance, a count that a century's riding couldn't reach, a landmark over 100 km away, or an
  arrival before the note. Of two good entries for one landmark, the first is kept.
- A saved place restarts its own line if it can't be read, its numbers are absurd, its rails are under
  water, or its train is off the line or waiting between stations. Damage to what it follows costs
  only that.
- **Text that can't be split into lines at all starts afresh.** That's text which isn't JSON, as when
  it's cut short or has lost a quote, or which has no list of lines. It empties every line's diary,
  or restarts every line's journey.

**Don't change the land, its names or the survey.** A saved diary holds only plots and mileages, and
the rest is worked out again, so any such change would rewrite what people have noted.
site/src/places.tests pins every landmark for 110 miles, and every peg for 20 towns, on three lines.
It also pins five stations on each of three lines that have a detour.

## Choices that you may notice

- A landmark has reappeared if it's back in your window after a quarter of a mile out of it, whether
  a hill hid it or you looked away. The quarter mile is saved with your place, so it carries on
  across a reload or a change of trains. For a place that an older version of the page saved, it
  starts at that place.
- A name goes over its ring, or else beside or under it, and has a tail that points to it. The
  followed landmark chooses first, and then the nearest. A name with no room is left out, and its
  ring stays.
- A sighting gives the side of the line where the landmark stands. When you lean out, that may not be
  your window's.
- Notices take the title's place, one at a time and newest first. News of a reappearance or an
  arrival that's interrupted comes back afterward, though only the latest two wait. The opening hint
  hides while it would be in the way.
- Offers to Undo lie at the foot of the diary, or in a row under the window if it's shut. They
  scroll if there are more than about three, and F8 reaches the top one. Crossing out one name twice
  makes one offer, which puts back both. A message's time stops while you point at it or the guide
  is open. A reload ends every offer, and what was crossed out is then gone.
- Undo doesn't bring back an arrival that came while the entry was crossed out. An entry's number is
  only its place in the list, so Undo may swap it with another that was noted at the same peg.
- The train rises and sinks in the strip, to leave room for the line ahead. Near the strip's top or
  bottom, a number or a name changes to the other side of the rails.
- Far buildings are drawn larger and clearer than life. Place names come round again after about
  100 miles.
- Each mile or kilometer has a post on both sides of the line. Poles stand every third chain, except
  on bridges, in tunnels and at stations.
- Very rarely, a town is too high for the line to climb to. Its station is then a name board in the
  tunnel beneath it. One that's too low has its station on a mound.
- An hour of daylight takes 100 seconds, and an hour of night 25. The train waits while its tab is
  hidden, and starts paused if your device asks for less motion.
- Two tabs share one diary. The place that's kept is that of the tab which has gone furthest, and the
  quarter mile goes with it.
- A device that can't keep up gets coarser hills and fewer trees.

## The code

All of it is in site/src. Only page/ and app.stet have vars or views.

| | |
|-|-|
| land/ | The country, its landmarks and their names. It knows nothing of the railway. |
| railway/ | survey.stet proposes a route, detours.stet takes it round buildings, and line.stet lays it and keeps the rules. |
| scene/ | Turns a moment of the journey into a list of plain shapes. outlook.stet decides which landmarks have rings, and picture.stet which one a tap is on. Tests look at those with inspection.tests. |
| diary/, charts/ | The diary's rules, and the geometry of the map and the section. |
| bearing.stet, following.stet | Where a landmark is from the train, and the side and the gaze that keep it in the window. page/follower.stet moves the head by them. |
| units.stet, words.stet | Miles or kilometers, and how figures are worded in each. page/preferences.stet saves the choice. |
| salvage.stet, labels.stet, messages.stet | Reading saved text that may be damaged, finding room for the landmarks' names, and which messages show. |
| page/ | The state, the views, and the painter that puts shapes on the canvas. |

The page uses Stet's look, icons, dialog, tooltips, shortcuts and extra/gestures. It leaves
extra/zoomable, because the view is a turning head and not a picture with edges, and the map is a
small inset that follows the train. It leaves extra/panes, because the diary has one useful width,
and the dialog's `Sheet`, which is modal, because you go on looking and tapping while the diary is open.
It leaves toasts too, and borrows only their look. They float over the page and even over a dialog,
so they'd cover rings or controls on a phone, and they can't be told not to repeat themselves.
