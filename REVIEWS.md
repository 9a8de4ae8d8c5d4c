# Reviews

## 2027-01-08, of commit 0216939

Three bugs. Each was seen in Chromium at 1280 by 800, on line 22, at the left window.

### 1. A tap on a church writes a different landmark in the diary

- **Input:** Ride to Rushcombe, the third stop (mile 16.2), and pause there, sitting back with the
  diary shut. Click the first or the second window of the big church's nave, at (717, 385) or
  (752, 385). The nearest ring is over 50 pixels away.
- **Right answer:** "St Bride’s, Rushcombe is in your diary." SPEC.md says that the diary records the
  landmarks she taps, and README.md says "Tap it, or its ring". A click on its tower does give that.
- **What it did:** "St Chad’s, Nettleshaw is in your diary.", with "Noted 2.4 miles off to the left".
  That's a village which is wholly hidden behind the church that was tapped.
- It isn't rare. At 28 of 196 stations on lines 1 to 20, the tap rule gave another landmark for at
  least one of eight spots on the station's church. A tap on a church's far end may also note nothing,
  as at (965, 350) at Ashstead.

### 2. The + key does nothing on a US or UK keyboard

- **Input:** Type + as those keyboards do, with Shift and the = key. The browser's event has key "+",
  code "Equal" and Shift held.
- **Right answer:** She looks closer. README.md and the guide's list of keys both give + for that.
- **What it did:** Nothing, and = alone does nothing either. A + that needs no Shift, such as the
  number pad's, works. So on a laptop with no number pad, no key looks closer.

### 3. Choosing another landmark in a tunnel loses her zoom

- **Input:** Press N twice at the start, then F, and scroll to look closer. At chain 500, in the
  tunnel, press Follow in St Giles’s entry. Ride on to chain 528.
- **Right answer:** She looks as closely as before. README.md says "Your zoom comes back after a
  tunnel", and it's kept if she makes the same choice outside the tunnel.
- **What it did:** She came out at the widest view.

### For the owner to decide

These were seen too. Most are gaps that README.md names, or that follow from a ticket's rule.

- **One lost character empties every diary, with no warning.** Cut the last character from the saved
  "diaries", or one quote from one entry. The page opens with "Nothing yet". The next save copies the
  old text to "diaries.unread", but the page never mentions that. One entry with a bad word in it is
  also dropped without a word.
- **Damage to the saved record of what was in view costs her place.** With its "since" misspelled at
  mile 8, the line restarted at mile 4 with no warning, though the train's place could be read.
- **Undo doesn't bring back an arrival that came while the entry was crossed out.** At 16×, cross out
  St Giles’s at chain 955, and press Undo five seconds later. The train has called at Ashstead, but
  the entry never says "Stopped at its station".
- **Undo can swap two entries' numbers.** Press N twice at the start, cross out Penfield Castle and
  press Undo. It was number 1, and is now number 2.
- **"Left behind" isn't always final.** Follow Nettlefield Pike from chain 453. By chain 640 it's
  "left behind", and following ends. At 780 it's "7.1 miles ahead", and can be seen again. That
  happened to 3 of the first 72 landmarks that line 22 left behind.
- **A slow device can record a reappearance after less than a quarter of a mile.** Follow the castle
  from the start at 16× and two frames a second. It's hidden from chain 464 to 479, which is 15
  chains, and the diary gets "Mile 6.0 Seen again". At 1× it doesn't.
- **A long diary makes the view jerky while it's open.** With 477 entries, the page ran at 6 frames a
  second, against 38 with the diary shut (headless, no GPU). Over five lines, 2,381 entries loaded in
  under a second.
- **If storage is full, Stet's own warning covers all the controls** at 390 by 800, until it's
  dismissed. README.md says that no message covers a control.

### Tried, and nothing found

- The survey of the first 30 towns on all 9,999 lines, and of 3,000 towns on line 22. It never
  panicked, missed a town or ran through a landmark, and every station would do to resume a saved
  place from. Eight stations are in tunnels and eight on bridges. Two towns' churches stand in a lake,
  such as Aldergarth on line 3575.
- 24,000 pictures with random gazes, on screens from 50 to 5,120 pixels wide, with no panic and
  no sound place refused.
- Two windows riding and noting at once in real time, which lost none of 31 notes. Forty miles at 16×,
  with no growth in memory. Touch, Caps Lock and odd line numbers.
- Kilometers on a phone on its side, and posts on a bank and at a tunnel's mouth.
