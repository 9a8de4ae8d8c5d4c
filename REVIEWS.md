# Reviews

## 2027-01-08, of commit 0216939

Three bugs. Each was seen in Chromium at 1280 by 800, on line 22, at the left window.

### 1. A tap on a church writes a different landmark in the diary

- **Input:** Ride to Rushcombe, the third stop (mile 16.2), and pause there, sitting back with the
  diary shut. Click the first or the second window of the big church's nave, at (717, 385) or
  (752, 385). The nearest ring is over 50 pixels away.
- **Right answer:** "St Bride’s, Rushcombe is in your diary." SPEC.md says that the diary records the
  landmarks she taps, and README.md says "Tap it, or its ring". A click on its tower does give that.
- **What it did:** "St Chad’s, Nettleshaw is in your diary.", with "Noted 2.4 miles off to the left".
  That's a village which is wholly hidden behind the church that was tapped.
- It isn't rare. At 28 of 196 stations on lines 1 to 20, the tap rule gave another landmark for at
  least one of eight spots on the station's church. A tap on a church's far end may also note nothing,
  as at (965, 350) at Ashstead.

### 2. The + key does nothing on a US or UK keyboard

- **Input:** Type + as those keyboards do, with Shift and the = key. The browser's event has key "+",
  code "Equal" and Shift held.
- **Right answer:** She looks closer. README.md and the guide's list of keys both give + for that.
- **What it did:** Nothing, and = alone does nothing either. A + that needs no Shift, such as the
  number pad's, works. So on a laptop with no number pad, no key looks closer.

### 3. Choosing another landmark in a tunnel loses her zoom

- **Input:** Press N twice at the start, then F, and scroll to look closer. At chain 500, in the
  tunnel, press Follow in St Giles’s entry. Ride on to chain 528.
- **Right answer:** She looks as closely as before. README.md says "Your zoom comes back after a
  tunnel", and it's kept if she makes the same choice outside the tunnel.
- **What it did:** She came out at the widest view.

### For the owner to decide

These were seen too. Most are gaps that README.md names, or that follow from a ticket's rule.

- **One lost character empties every diary, with no warning.** Cut the last character from the saved
  "diaries", or one quote from one entry. The page opens with "Nothing yet". The next save copies the
  old text to "diaries.unread", but the page never mentions that. One entry with a bad word in it is
  also dropped without a word.
- **Damage to the saved record of what was in view costs her place.** With its "since" misspelled at
  mile 8, the line restarted at mile 4 with no warning, though the train's place could be read.
- **Undo doesn't bring back an arrival that came while the entry was crossed out.** At 16×, cross out
  St Giles’s at chain 955, and press Undo five seconds later. The train has called at Ashstead, but
  the entry never says "Stopped at its station".
- **Undo can swap two entries' numbers.** Press N twice at the start, cross out Penfield Castle and
  press Undo. It was number 1, and is now number 2.
- **"Left behind" isn't always final.** Follow Nettlefield Pike from chain 453. By chain 640 it's
  "left behind", and following ends. At 780 it's "7.1 miles ahead", and can be seen again. That
  happened to 3 of the first 72 landmarks that line 22 left behind.
- **A slow device can record a reappearance after less than a quarter of a mile.** Follow the castle
  from the start at 16× and two frames a second. It's hidden from chain 464 to 479, which is 15
  chains, and the diary gets "Mile 6.0 Seen again". At 1× it doesn't.
- **A long diary makes the view jerky while it's open.** With 477 entries, the page ran at 6 frames a
  second, against 38 with the diary shut (headless, no GPU). Over five lines, 2,381 entries loaded in
  under a second.
- **If storage is full, Stet's own warning covers all the controls** at 390 by 800, until it's
  dismissed. README.md says that no message covers a control.

### Tried, and nothing found

- The survey of the first 30 towns on all 9,999 lines, and of 3,000 towns on line 22. It never
  panicked, missed a town or ran through a landmark, and every station would do to resume a saved
  place from. Eight stations are in tunnels and eight on bridges. Two towns' churches stand in a lake,
  such as Aldergarth on line 3575.
- 24,000 pictures with random gazes, on screens from 50 to 5,120 pixels wide, with no panic and
  no sound place refused.
- Two windows riding and noting at once in real time, which lost none of 31 notes. Forty miles at 16×,
  with no growth in memory. Touch, Caps Lock and odd line numbers.
- Kilometers on a phone on its side, and posts on a bank and at a tunnel's mouth.

## 2027-01-08, a second review, of commit 3bdd625

Three more bugs, each seen in Chromium with nothing saved. The code hasn't changed since the review
above, so its three are still open.

### 1. A pinch or a drag goes wrong if a finger lands on a ring or a name

- **Input:** On an emulated touch screen of 390 by 800, paused at the start of line 22, press N and
  then F. Put one finger on Penfield Castle's ring, at (195, 237), or on its name, and another at
  (195, 317). Spread them by 70 pixels each.
- **Right answer:** She looks closer, and goes on following. README.md says "A pinch only zooms,
  however lopsided it is", and the same pinch does that when it's 38 pixels lower. The ring is just
  where she'd pinch to look at a landmark.
- **What it did:** It didn't zoom. Following ended, and her head tilted up.
- With both fingers on the name, at (165, 212) and (225, 212), the browser magnified the whole page
  five times. No control was left on the screen, and pinching in on the view didn't undo it.
- A drag that starts on a ring or a name doesn't turn her head. With a mouse at 1280 by 800, a drag
  of 200 pixels from the castle's ring, at (669, 282), did nothing.

### 2. The diary records a landmark as seen through a tunnel's wall

- **Input:** At 1280 by 800, paused at the start of line 22, press the right arrow ten times and then
  N, which notes Crowbury Castle. Press 0, ride to milepost 11 (chain 880), and pause. Press the left
  arrow ten times, to look back at the short tunnel that the train has just left.
- **Right answer:** No ring and no reappearance, since none of the castle can be seen. README.md says
  "Ground, tunnels and the train hide a landmark's ring", and of following, "What's hidden stays
  hidden, and the plate says so."
- **What it did:** It put the castle's ring on the stonework inside the dark tunnel, said "There’s
  Crowbury Castle again, 3.2 miles off to the left.", and wrote "Mile 11.0 Seen again" in the diary.
  F follows it there, and the plate doesn't say "hidden". If it wasn't noted before, N notes it.
- In a search of the pictures for about 30 miles on each of 21 lines, ten lines had a ring for a
  landmark whose top was behind a portal. Most were peaks, for a second or so.

### 3. A landmark that's right beside the line has no ring, and a tap doesn't note it

- **Input:** At 1280 by 800, change to line 4, and sit back at the left window. Pause at chain 433
  (mile 5.4), where St Bride’s, Sorrelbourne fills most of the window. Click its tower at (400, 380),
  and then press N.
- **Right answer:** "St Bride’s, Sorrelbourne is in your diary." SPEC.md says that the diary records
  the landmarks she taps, and the guide says that N notes the nearest new one.
- **What it did:** The church had no ring, and the click did nothing. N noted St Giles’s, Ashstead,
  which is 1.8 miles off and hidden behind it, and whose ring is drawn on St Bride’s tower.
- This isn't the first review's bug 1, where the church has a ring and a click on its tower works.
  It's rarer: 40 lines passed within 50 meters of a landmark 24 times in about 55 miles each. The
  windmill at chain 1804 on line 32, at the right window, has no ring either.

### For the owner to decide

- **A diary on a "Surprise me" line is easy to lose for good.** Press Surprise me, note something, and
  change trains again. The diary is still saved, but nothing lists the lines that she has ridden. The
  number showed only if she reopened the guide while she was on that line, and there are 9,999 to try.
- **A reload can put a tab on another tab's line.** Note the castle on line 22, change a second tab to
  line 7, and reload the first. It opens on line 7, whose diary is empty, and only the guide says why.
- **A reload ends an offer to Undo,** so an entry that was crossed out just before is gone.
- **The letter keys need a Latin keyboard layout.** With a Russian one, the N key did nothing.
- **Larger text pushes the guide's button off a phone's screen,** so she has to scroll sideways for
  units and other lines. That's at 390 by 800 with the browser's text at 24 pixels, or at 667 by 375
  with 20. At 568 by 320, while she's following, the open diary has room for little but its heading.

### Tried, and nothing found

- Rings against true lines of sight, on seven lines and with four turns of the head. I looked at nine
  pictures where the two differed. The differences were small, and I count none as a bug. Her eyes
  were never under the drawn ground outside a tunnel, at the least detail.
- Dawn, dusk and night, leaning out both ways in a tunnel and at a station, and the posts, the strip
  and the diary at miles 934 and 9,410.
- Storage that's refused, where the diary works and the page warns that it can't save. Keys while the
  guide is open and after it shuts, and digits typed with Shift, as on a French keyboard.
- A double click on Cross out, and a drag that's let go over the diary. A second tap on a ring, which
  scrolled to its entry among 27 on three sizes of screen.
