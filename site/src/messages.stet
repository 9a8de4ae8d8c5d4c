// What the page has to tell the passenger, and for how long.
import ./diary/diary { Entry }

// A reply answers something that she has just done, so it's stale once there's more to say.
pub table Kind | seconds: Int {
  reply        | 5
  sighting     | 5
  parting      | 5
  arrival      | 10
}

const most_notices = 3
const undo_time = 10s

pub data Notice { key text: Text, kind: Kind, left: Duration }

// Only the newest notice shows. Any that it interrupted wait behind it, with their time stopped.
pub type Notices { waiting: List<Notice> = [] }

pub fn Notices.new() -> Notices { Notices {} }

pub fn Notices.showing(self) -> Notice? { @waiting.first() }

pub fn Notices.post(edit self, text: Str, kind: Kind) {
  claim @showing()?.text == text

  @waiting.retain(notice => notice.kind != :reply and notice.text != text)
  @waiting.truncate(most_notices - 1)
  @waiting.insert(0, Notice { text, kind, left: 1s * kind.seconds })
}

pub fn Notices.dismiss(edit self, text: Str) { @waiting.retain(notice => notice.text != text) }

pub fn Notices.pass(edit self, time: Duration) {
  if @waiting.is_empty() { return }
  @waiting[0].left -= time
  @waiting.retain(notice => notice.left >= 0s)
}

pub data CrossedOut { line: Int, entry: Entry }

// An offer to Undo. It puts back several entries if they were crossed out under one name.
pub data Offer { entries: List<CrossedOut>, left: Duration }

// Every offer shows, and each is kept under its words, so no two say the same.
pub type Offers { pub readonly open: Map<Text, Offer> = Map() }

pub fn Offers.new() -> Offers { Offers {} }

pub fn Offers.add(edit self, text: Str, crossed_out: CrossedOut) {
  claim @open.get(text) is some(offer) and offer.entries.has(crossed_out) and offer.left >= 10s

  // No earlier offer is cut short, or puts back less than it did.
  claim every words, was in old @open {
    @open.get(words) is some(now)
      and now.left >= was.left
      and every entry in was.entries { now.entries.has(entry) }
  }

  edit offer = @open.get_or_insert(text, Offer { entries: [], left: undo_time })
  offer.entries.push(crossed_out)
  offer.left = max(offer.left, undo_time)
}

// Ends an offer, and returns what it would put back.
pub fn Offers.close(edit self, text: Str) -> List<CrossedOut> {
  offer = copy @open.get(text) else return []
  @open.retain((words, _) => words != text)
  offer.entries
}

pub fn Offers.pass(edit self, time: Duration) {
  for _, edit offer in @open { offer.left -= time }
  @open.retain((_, offer) => offer.left >= 0s)
}

test "news that's interrupted has the rest of its time later, but a reply doesn't come back" {
  var notices = Notices(), shown = List<Text>()
  notices.post("arrived", :arrival)
  notices.pass(7s)
  for text in ["noted", "nothing", "nothing"] { notices.post(text, :reply) }
  notices.post("seen", :sighting)
  while notices.showing() is some(notice) {
    shown.push(notice.text)
    notices.pass(2s)
  }

  expect shown == ["seen", "seen", "seen", "arrived", "arrived"]
}
