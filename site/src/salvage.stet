// Reads the diaries and the places that the browser has kept. Text that can't be read whole is read
// an entry or a bookmark at a time, so that damage to one costs no other. The result is none only
// if it can't even be split into lines.
import json { Doc, Node }
import ./diary/diary { Diary, Entry, Shelf, Sighting }
import ./diary/reappearance_watch { ReappearanceWatch }
import ./gaze { Side }
import ./journey { Bookmark, largest_count }
import ./land/country { Country, LineNumber }
import ./land/landmarks { landmark_in }
import ./land/plots { plot_meters }
import ./places { Places }
import ./railway/route { Origin }
import ./railway/train { Train }

// This is in meters, and is many times further than anything can be seen from the line.
const absurd_distance = 100_000

// A plot is about 100 chains wide, and the line runs east.
const farthest_row = absurd_distance / plot_meters
const farthest_column = largest_count / 100

pub fn read_shelf(text: Str) -> Shelf? {
  var shelf = Shelf {}
  for (number, entries) in try readable_entries(text) {
    line = LineNumber.of(number) else continue
    add_sound(edit shelf.open(line), Country(line), entries)
  }

  shelf
}

fn readable_entries(text: Str) -> List<(Int, List<Entry>)>? {
  if json.try_decode<Shelf>(text) is some(whole) {
    return whole.diaries.keys().map(line => (line, whole.diaries[line].entries))
  }

  saved = try parse(text)
  (try saved.at("diaries").as_list()).filter_map(pair => {
    entries = try pair.item(1).at("entries").as_list()
    (try pair.item(0).as_int(), entries.filter_map(entry => decoded<Entry>(entry)))
  })
}

// A bookmark's figures are checked when its line is boarded, since that takes a survey.
pub fn read_places(text: Str) -> Places? {
  if json.try_decode<Places>(text) is some(whole) { return whole }
  saved = try parse(text)
  var places = Places {}
  if decoded<LineNumber>(saved.at("line")) is some(line) { places.line = line }
  if decoded<Side>(saved.at("side")) is some(side) { places.side = side }
  for pair in saved.at("bookmarks").as_list() else json.no_items {
    line = decoded<LineNumber>(pair.item(0)) else continue
    bookmark = read_bookmark(pair.item(1)) else continue
    if not places.bookmarks.has(line) { places.bookmarks[line] = bookmark }
  }

  places
}

// If only what she was following can't be read, she keeps her place.
fn read_bookmark(node: Node) -> Bookmark? {
  if decoded<Bookmark>(node) is some(whole) { return whole }
  BookmarkWithoutFollowing { origin, train, hours, watch } =
    try decoded<BookmarkWithoutFollowing>(node)
  Bookmark { origin, train, hours, watch }
}

// This has to have every other field of a Bookmark, under the same saved name.
data BookmarkWithoutFollowing {
  origin: Origin,
  train: Train,
  hours: F64,
  watch: ReappearanceWatch? = none,
}

BookmarkWithoutFollowing is json.Json { watch as "lookout" }

// A field that's repeated spoils only the entry or the bookmark that it's in.
fn parse(text: Str) -> Doc? {
  json.parse_with(text, json.Options { allow_duplicates: true, keep_deeper_raw: true }) catch _ {
    none
  }
}

fn decoded<T: json.Json + Owned>(node: Node) -> T? {
  node.decode<T>() catch _ { none }
}

fn add_sound(edit diary: Diary, country: Country, saved: [Entry]) {
  // Nothing is lost, and nothing is added but sound entries.
  claim every entry in old diary.entries { diary.entries.has(entry) }
  claim every entry in diary.entries {
    (old diary.entries).has(entry) or (saved.has(entry) and is_sound(entry, country))
  }

  // The first sound entry for each landmark is kept whole, whatever is round it.
  claim every i, entry in saved {
    if is_sound(entry, country) and not (old diary).has(entry.plot) {
      diary.entries.has(entry)
        or any j in 0..i { saved[j].plot == entry.plot and is_sound(saved[j], country) }
    }
  }

  for entry in saved {
    if is_sound(entry, country) { _ = diary.add(entry) }
  }
}

fn is_sound(entry: Entry, country: Country) -> Bool {
  is_in_range(entry.noted)
    and entry.again.all(sighting => is_in_range(sighting))
    and entry.noted.chain <= (entry.arrival else entry.noted.chain) <= largest_count
    and -farthest_row <= entry.plot.row <= farthest_row
    and -farthest_row <= entry.plot.column <= farthest_column
    and landmark_in(country, entry.plot) is not none
}

fn is_in_range(sighting: Sighting) -> Bool {
  sighting.chain <= largest_count
    and 0 <= sighting.hour <= largest_count
    and 0 <= sighting.distance <= absurd_distance
}
