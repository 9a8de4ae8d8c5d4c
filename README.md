# The Window Seat

The Window Seat is a web page for anyone who loves staring out of trains. It makes up a country of
hills, lakes and mountains, surveys an endless railway across it from town to town, and rides it.
You can turn your head, speed up the day, and keep a diary of the landmarks that you see. A church
that you glimpse across the vale is often a station five or ten minutes later.

## Running it

The page is written in Stet, whose pages are experimental. You need `stet`, and Node 22.15 or later.
Run this in the project's folder, and then open http://127.0.0.1:8080 in your browser.

    stet run --watch

## A first ride

1. The page opens on a lake, with a castle beyond it and a far spire to the right. Press P to pause
   within ten seconds, because the spire soon goes out of sight. If you miss it, open the page in a
   private window to start again.
2. Click the ring over the spire. The page says "St Giles’s, Ashstead is in your diary."
3. Press Diary, and then press Follow in the church's entry. Your head will now keep to the church,
   even while it's hidden.
4. Press 16×. The train calls at Marlcroft, and in about 40 seconds it stops beside the church. The
   page says "This is Ashstead.", and the diary lists where you saw the church again on the way.

The strip under the window shows the line ahead from the side. Here's what else you can do.

| To | Do this | Or press |
|-|-|-|
| Turn your head, and then lean out | Drag the view | The arrows |
| Look straight out again | Sit back | 0 |
| Look closer, or wider | Scroll or pinch | + and - |
| Take the other window | Change sides | S |
| Speed up the day, and the train with it | 1×, 4× or 16× | 1, 2 or 3 |
| Pause, or go on | The pause button | P |
| Note a landmark | Tap it, or its ring | N, for the nearest new one |
| Read the diary and the survey's map | Diary | D |
| Keep your eye on a landmark, or stop | Follow, in its entry, and Stop | F, for the nearest noted one in view |
| Ride another of the 9,999 lines | The signpost button, which opens the guide | |
| Choose miles or kilometers | The same button | |

## What's proved, and what's only tested

The line is a row of surveyor's pegs, which are a chain apart. A chain is 22 yards, which the survey
takes as 20.117 meters, and 80 of them make a mile.

The proofs are about the code that decides each rule, and the page round that code is only tested.
So for every rule, it's only tested that the page applies it at the right moment, to the right line
and in your units, that it paints and words the answer rightly, and that it saves it and reads it
back, from one tab or two. No proof rules out a panic.

| Rule | What's proved | What else is only tested |
|-|-|-|
| **The line is never steeper than 1 in 40.** | That holds from each peg to the next. The line never runs into itself or under water, and surveying further never moves a peg. | The curve that the train follows between pegs, and the pegs' spacing. |
| **Cuttings, bridges and tunnels follow from the ground.** | Going by the ground that a peg records, water or a drop of over 11 meters gets a bridge. Ground over a meter above the rails gets a cutting, and over 14 meters a tunnel. | That a peg records the ground that's really there. That the survey reaches each town, and picks the cheapest route that it tried, before any detour. |
| **The line goes round buildings.** | Only that a detour is made of the same pieces of track as the route that it replaces, in another order. | That the train misses every landmark, and that no station moves. |
| **The bridges and banks that you see are the survey's.** | A bridge is drawn only where the survey has one, and a bank never takes its place. Neither is drawn in a tunnel. | That bridges, piers, banks, cuttings and rails do show, and that there's a portal at each end of a tunnel and nowhere else. |
| **A landmark has one name and one position.** | Each square of land has at most one landmark, which is the same wherever the train has been. No two landmarks share a position. The landmarks and the railway belong to the same country. | That each kind is painted under its ring, in its true direction. That a new version of the page keeps the same names and positions. |
| **The posts count up by one.** | In miles or in kilometers, the posts along any stretch have no gaps or repeats, and each has its true distance. No picture draws a post twice, or mixes the two units. | That every post is painted, at that distance and on both sides of the line. The numbers on the strip and the yellow plate. |
| **A place in the diary is rounded down.** | It's the peg's true distance along the line, rounded down to a tenth of a mile or of a kilometer. | The rounding of every other distance and height. |
| **The diary loses nothing but what's crossed out.** | No landmark has two entries. Adding a note, a reappearance or an arrival changes nothing else. A reappearance is accepted if it's at least a quarter of a mile past the entry's last sighting. An arrival is accepted once, for a church that was noted before its station. Crossing out removes just that entry, and Undo puts it back as it was, though perhaps under another number. If you noted it afresh meanwhile, the two become one entry, with the earlier note, the arrival and every reappearance. The diary lists every entry, furthest down the line first. | Which landmark a tap notes, and where the diary says that you saw it. That stopping at a station records the arrival, unless the entry is crossed out just then. That the page never swaps a whole diary for another. |
| **A landmark reappears after a quarter of a mile out of view.** | A landmark in view counts as back just when it's 20 chains or more since a picture last had it, or since you first boarded if none has. That count goes with your saved place. Nothing is in view from a tunnel. | Which landmarks are in view in the open: none that's off the screen, or behind the ground, a portal or the train, and any close one that shows. That a reload or a change of trains leaves the diary as it would have been. |
| **Each line keeps its own place.** | Saving your place replaces that line's last one, unless that's further on. It changes no other line's. | That the journey goes on from there just as it would have. That a good place is never taken for a damaged one, which would restart its line. |
| **You only follow a landmark that's in the diary.** | A landmark can be followed only while the diary has its entry, and it's the landmark that the entry names. | Each of the ways that following ends. |
| **Following only moves your head.** | It never aims your head further than you can turn or tilt it yourself, and in a tunnel it aims straight out. Once you're following, you change sides just when the landmark is more than 10° over the line, and only to the side that the diary gives. | That what's hidden stays hidden. Working out the landmark's direction, and that your head turns smoothly to face it and keeps up at every pace. |
| **What you follow goes with your place.** | Your saved place holds what you follow, and going on from it follows the same. Crossing that landmark out takes it from the saved place, and changes nothing else there. | That damage to it costs nothing else, and that you come back facing it. |
| **Damage to one entry or saved place costs no other.** | Once the saved text has been split into entries, the diary keeps the first good one for each landmark, whole, and no bad one. Nothing is proved about damaged places. | Splitting the text, and telling good entries from bad. The rule doesn't hold for text that can't be split (see [Limits](#limits)). |
| **A name covers no other name and no ring.** | A name that's given room is inside the window, and clear of every ring and every other name. Its own ring is the nearest to it, apart from any within 5 pixels of that ring. | That names are given room at all, the followed landmark first and then the nearest. Measuring the names, and the sums for what overlaps what, which the proof takes on trust. |
| **A later message doesn't cut short an offer to Undo.** | A new offer starts with at least ten seconds, and takes no time and no entry from an earlier one. | That crossing out makes an offer, the countdown, and that notices leave offers alone. |

These are only tested too:

- Poles and wires flash past both windows, while far peaks crawl.
- Most towns' churches can be seen over five minutes before the train stops there, and a station
  shows its name.
- Tunnels and portals show their stonework, and deep cuttings their rock and scrub, which hide no ring.
- A tap notes the right landmark, and a close building's ring is inside the window.
- A drag or a pinch does the same from everything that lies over the view.
- No message covers a ring, a name or a control, or shows twice at once, on five sizes of screen down
  to 320 by 568. The plate covers none of those, and no message.
- The rails, the posts' numbers and the stations' names fit between the strip's top and bottom.
- The choice of units is saved and shared, and changes nothing but the figures and the posts.
- The train's running, the controls, the charts and the figures are right, and the picture's shapes
  reach the canvas.

Most of the scenery's looks, such as the clouds, the trees and the engine, have no test.

## The rules

These go with the rules in the table above.

### The ride

- An hour of daylight takes 100 seconds, and an hour of night 25. The train waits while its tab is
  hidden, and starts paused if your device asks for less motion.
- Each mile or kilometer has a post on both sides of the line. One that's a few steps from where the
  train stops is shorter, so that it doesn't hide the station's name.
- Poles stand every third chain, except on bridges, in tunnels and at stations.
- Very rarely, a town is too high for the line to climb to. Its station is then a name board in the
  tunnel beneath it. One that's too low has its station on a mound.
- Far buildings are drawn larger and clearer than life. A device that can't keep up gets coarser
  hills and fewer trees.
- The train rises and sinks in the strip, to leave room for the line ahead. Near the strip's top or
  bottom, a number or a name changes to the other side of the rails.

### Rings and names

- A landmark has a ring while it's in view. The ground, a tunnel, a portal and the train hide it, but
  trees and buildings don't. A portal's whole mouth hides, and a landmark that shows over the portal
  or beside it keeps its ring.
- A far building is in the window once its middle is, and the ground hides it until its upper third
  shows. A peak is just its summit.
- A building is close if it's drawn as high or as long as a quarter of the view's shorter side. Any
  part of it then counts as in the window, and the ground doesn't hide it while a part of that size
  shows. Its ring is inside the window, over whatever shows nearest to its top.
- A noted landmark's name goes over its ring, or else beside or under it, and has a tail that points
  to it. The followed landmark chooses first, and then the nearest. A name with no room is left out,
  and its ring stays.

### Taps, drags and keys

- A tap on a ring or a name notes that ring's landmark. Any other tap notes the building that shows
  there, which is the one in front where two overlap, even if too little of it shows for a ring. A
  tap that's on no building may miss a ring or a small landmark by a little.
- A tap goes through trees, houses and whatever else hides no ring. Nothing can be noted from a
  tunnel, or by a right click. A tap on a landmark that's already noted opens the diary at its entry.
- A drag or a pinch works the same wherever in the window it starts, even on a ring, a name, a notice
  or Sit back. It presses none of those, and never magnifies the page.
- The + key works with or without Shift. Ctrl with + is the browser's.

### The diary

- A landmark has reappeared if it's back in view after a quarter of a mile out of it, whether a hill
  hid it or you looked away. That's so in either units.
- A sighting records the last peg that you passed, and the side of the line where the landmark
  stands. When you lean out, that may not be your window's side.
- Each entry says where its landmark is now, hidden or not. It's "ahead" or "behind" within 45° of
  the train's heading or of straight back. It's "Left behind", and can't be followed, if it's both
  west of the train and too far off to be drawn.
- The map stays on the train's stretch, so a far landmark's pin may be off its edge.

### Following a landmark

- You follow one landmark at a time, from this line's diary. A plate names it, and says when it's
  hidden. The plate lies at the head of the diary, or in a row under the window if the diary is shut.
- You take its side of the train, and keep it midway across the window as far as you can lean. After
  that you change sides only when it's more than 10° over the line. You look up or down only as far
  as it takes to keep it in the window.
- In a tunnel you sit back. Your zoom comes back afterward, on top of any that you add in the tunnel.
- Stop, F, a drag, an arrow, Sit back, Change sides or crossing it out ends following. A pinch only
  zooms, however lopsided it is.
- Following ends by itself, and you sit back, when the landmark is left behind or the train stops at
  that church's own station. A church that you choose while standing at its station is followed out
  of it.
- If you change trains while following, you sit on the new line as you did before you began.

### Messages

- Notices take the title's place, one at a time and newest first. News of a reappearance or an
  arrival that's interrupted comes back afterward, though only the latest two wait. The opening hint
  hides while it would be in the way.
- Offers to Undo lie at the foot of the diary, or in a row under the window if it's shut. They scroll
  if there are more than about three, and F8 reaches the top one. Crossing out one name twice makes
  one offer, which puts back both.
- A message's time stops while you point at it or the guide is open.

### Miles or kilometers

The choice starts at Miles. It takes effect at once, even while you're paused, though a notice that
was already given keeps its words. With Kilometers, every figure is metric, and a distance that's
exactly halfway rounds up.

| | Miles | Kilometers |
|-|-|-|
| A distance under 800 meters, to the nearest ten | 140 yards | 130 meters |
| Any other distance, to the nearest tenth | 1.1 miles | 1.7 km |
| A place in the diary, rounded down to a tenth | Mile 4.9 | Km 8.0 |
| The yellow plate, which changes as you pass a post | Mile 4 | Km 8 |
| The posts beside the line, and the numbers on the strip | One a mile | One a kilometer |
| A peak's height, to the nearest foot or meter | 4,846 feet | 1,477 meters |

### What's saved

- The browser keeps a diary and a place for each line, and one choice of units for them all. Your
  zoom isn't saved.
- A place includes what you follow, and the quarter mile toward each reappearance, so both carry on
  across a reload or a change of trains. For a place that was saved without that count, the quarter
  mile starts at that place.
- Tabs share all of this. The place that's kept is that of the tab which has gone furthest.
- Saved text is checked as it's read. An entry is left out if it can't be read, names no landmark or
  has absurd figures: a negative hour or distance, a count that a century's riding couldn't reach, a
  landmark over 100 km away, or an arrival before the note. Of two good entries for one landmark, the
  first is kept.
- A saved place restarts its own line if it can't be read, its numbers are absurd, its rails are under
  water, or its train is off the line or waiting between stations.
- If what you follow can't be read or isn't in the diary, you follow nothing. If the units are missing
  or can't be read, you get Miles. Neither costs anything else.

## Limits

- **One lost character can empty every diary.** Saved text that isn't JSON, or has no list of lines,
  can't be split into entries. It empties every line's diary, or restarts every line's journey. The
  next save copies the old text to "diaries.unread" or "places.unread".
- The page never says that it has met damage, whether it has dropped one entry or all of them.
- Damage to the saved count of what was in view restarts that line, though the train's place could be
  read.
- Nothing lists the lines that you've ridden, so a diary on a "Surprise me" line is easy to lose.
  The guide gives the line's number only while you're on it.
- A reload opens the line that any tab saved last, which may not be this tab's.
- A reload ends every offer to Undo, and what was crossed out is then gone.
- Undo doesn't bring back an arrival that came while the entry was crossed out. An entry's number is
  only its place in the list, so Undo may swap it with another that was noted at the same peg.
- The quarter mile is counted from one picture to the next. So on a slow device at 16×, a landmark
  that was hidden for less than that may count as back.
- Kilometer posts usually stand between two pegs, so what you note within 20 meters after post 8 may
  say "Km 7.9".
- "Left behind" isn't always final, since the line may swing back. On line 22, Nettlefield Pike is
  left behind at mile 8, and is ahead again before mile 10.
- If you choose another landmark to follow while you're in a tunnel, your zoom doesn't come back.
- A long diary makes the view jerky while it's open. With 477 entries and no GPU, a review measured 6
  frames a second, against 38 with the diary shut.
- If storage is full, Stet's own warning can cover a phone's controls until it's dismissed.
- Larger text can push the signpost button off a phone's screen, as 24-pixel text does at 390 by 800.
  At 568 by 320, while you're following, the open diary has room for little but its heading.
- The letter keys need a Latin keyboard layout.
- Place names come round again after about 100 miles. Very rarely a town's church stands in a lake, as
  Aldergarth's does on line 3575.
- If no detour cleared a building, the line would go through it. A search of 40,000 stretches found
  no such case.
- The page has only been tried in Chromium, and touch has only been emulated.

## The code

**Don't change the land, its names or the survey.** A saved diary holds only plots and mileages, and
the rest is worked out again, so any such change would rewrite what people have noted.
land_and_survey.tests pins every landmark for 110 miles, and every peg for 20 towns, on three lines.
It also pins five stations on each of three lines that have a detour.

All of the code is in site/src. Only page/ and app.stet have vars or views.

| Where | What it does |
|-|-|
| land/ | It makes the country, its landmarks and their names, and knows nothing of the railway. |
| railway/ | survey.stet proposes a route, detours.stet takes it round buildings, and line.stet lays it and keeps the rules. |
| journey.stet, places.stet, salvage.stet | They hold one ride and where each line was left, and read saved text that may be damaged. |
| scene/ | scenery.stet turns a moment of the journey into a picture of plain shapes. figures.stet draws the landmarks, sights.stet decides which have rings, and taps.stet which one a tap is meant for. |
| rings.stet, labels.stet | They give the sizes of a ring and its marker, and find room for the names. |
| diary/, messages.stet, charts/ | They have the diary's rules, which messages show, and the geometry of the map and the strip. |
| bearing.stet, following.stet | They say where a landmark is from the train, and which side and gaze keep it in the window. |
| units.stet, words.stet | They word the figures in miles or kilometers. |
| page/ | It has the state and the views. pane.stet runs the frames, and pointer.stet and keys.stet hear the input. passenger.stet makes your own moves of your head, and follower.stet those that follow a landmark. |

A test is in the file that's named for its module or its subject. Three files hold what tests share:
helpers.tests puts the train somewhere, page/tabs.tests opens and works the page, and
scene/inspection.tests looks at a picture without a canvas.

    stet test site/src/page/taps.tests    # one file's tests
    stet test                             # all of them, which is slow and needs Chromium
    stet prove

The page uses Stet's look, icons, dialog, tooltips, shortcuts and extra/gestures. It leaves
extra/zoomable, because the view is a turning head and not a picture with edges, and the map is a
small inset that follows the train. It leaves extra/panes, because the diary has one useful width,
and the dialog's `Sheet`, which is modal, because you go on looking and tapping while the diary is open.
It leaves toasts too, and borrows only their look. They float over the page and even over a dialog,
so they'd cover rings or controls on a phone, and they can't be told not to repeat themselves.
