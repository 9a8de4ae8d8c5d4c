// Where the passenger left off, on each line that she has ridden.
import json { Json }
import ./gaze { Side }
import ./journey { Bookmark, Journey }
import ./land/country { LineNumber }
import ./land/plots { Plot }

// `line` is the one that she was on last. A first visit opens on a lake, a castle, and a far
// church that will be the second stop.
pub data Places { line: LineNumber = 22, side: Side = :left, bookmarks: Map<Int, Bookmark> = Map() }
Places is Json

pub fn Places.board(self, line: LineNumber) -> Journey {
  bookmark = @bookmarks.get(line) else return Journey(line)
  Journey.resume(line, bookmark) else Journey(line)
}

// A damaged bookmark has to go, or it might seem to be further on than every later one.
pub fn Places.discard_if_damaged(edit self, line: LineNumber) {
  bookmark = @bookmarks.get(line) else return
  if Journey.resume(line, bookmark) is none { _ = @bookmarks.swap_remove(line) }
}

// The place that's kept may be another tab's, and mustn't go on following what's crossed out.
pub fn Places.stop_following(edit self, line: LineNumber, plot: Plot) {
  claim @bookmarks.get(line)?.following?.plot != plot
  claim @line == old @line and @side == old @side
  claim every number, was in old @bookmarks {
    ends = number == line and was.following?.plot == plot
    identical(
      @bookmarks.get(number),
      some(if ends { Bookmark { ..was, following: none } } else { was }),
    )
  }

  if edit @bookmarks.get(line) is some(kept) and kept.following?.plot == plot {
    kept.following = none
  }
}

pub fn Places.keep(edit self, line: LineNumber, side: Side, bookmark: Bookmark) {
  claim @line == line and @side == side
  claim match (old @bookmarks).get(line) {
    some(was) if bookmark.train.chain < was.train.chain => identical(@bookmarks, old @bookmarks)
    else => identical(@bookmarks.get(line), some(bookmark))
  }

  // Her place never goes back down the line, even if it's saved from a tab that was left behind.
  claim if (old @bookmarks).get(line) is some(was) {
    @bookmarks.get(line) is some(now) and not (now.train.chain < was.train.chain)
  }

  claim every other: Int {
    other == line or identical(@bookmarks.get(other), (old @bookmarks).get(other))
  }

  @line = line
  @side = side
  if @bookmarks.get(line) is some(kept) and bookmark.train.chain < kept.train.chain { return }
  @bookmarks[line] = bookmark
}
