import ./diary/diary { Entry, Sighting }
import ./following { Following }
import ./journey { Journey }
import ./land/country { Country }
import ./land/landmarks { landmark_in, town }
import ./land/plots { Plot }

const unreadable: List<Text> = [
  `"soon"`,
  `""`,
  `true`,
  `[[]]`,
  `1e999`,
  `"\ud800"`,
  `{"a": 1, "a": 2}`,
]

const absurd: List<Text> = ["9000000000000000", "-9000000000000000", "99999999999999999999999"]

// Some JSON with each of its numbers and words in turn replaced, and then with all of it replaced.
fn spoiled(sound: Str, bad: Str) -> List<Text> {
  var found = List<Text>()
  for at in 1..sound.size {
    if sound[at - 1] != ':' or sound[at] is '{' | '[' { continue }
    var end = at
    while sound[end] is not (',' | '}') { end += 1 }
    found.push("{sound[..at]}{bad}{sound[end..]}")
  }

  found + ["{bad}"]
}

// An entry with every field filled in, for one of a line's towns.
fn town_entry(line: Int, number: Int) -> Entry {
  noted = Sighting { chain: 300 * number, hour: 9, side: :left, distance: line }
  again = Sighting { chain: 300 * number + 90, hour: 10, side: :right, distance: 0 }
  Entry { plot: town(Country(line), number).plot, noted, again: [again], arrival: 330 * number }
}

fn shelf_of(lines: [Int]) -> Shelf {
  var shelf = Shelf {}
  for line in lines {
    for number in 1..=3 { _ = shelf.open(line).add(town_entry(line, number)) }
  }

  shelf
}

test "damage to any part of an entry costs that entry and nothing else" {
  set_time_limit(120s)
  (line, number) = each((13, 1), (22, 2), (9999, 3))
  sound = shelf_of([13, 22, 9999])
  victim = town_entry(line, number)
  var rest = copy sound
  _ = rest.open(line).cross_out(victim.plot)
  (before, some(after)) = json.encode(sound).cut_text("[{line},") else panic("there's no such line")
  for bad in unreadable + absurd {
    for damaged in spoiled(json.encode(victim), bad) {
      expect read_shelf("{before}[{line},{after.replace(json.encode(victim), damaged)}") == rest
    }
  }
}

test "damage to a whole line's diary, or to its number, costs no other line's" {
  sound = json.encode(shelf_of([13, 22]))
  diary = json.encode(shelf_of([13]).diaries[13])
  for bad in unreadable + absurd + ["null", "0"] {
    for damaged in ["[13,{bad}]", "[{bad},{diary}]", "{bad}"] {
      expect read_shelf(sound.replace("[13,{diary}]", damaged)) == shelf_of([22])
    }
  }
}

test "a line that's on the shelf twice keeps the entries of both" {
  (one, other) = (town_entry(22, 1), town_entry(22, 2))
  diaries = [one, other].map(entry => "[22,\{\"entries\":[{json.encode(entry)}]}]")
  expect read_shelf("\{\"diaries\":[{diaries.join(",")}]}")?.diaries.get(22)?.entries
    == [one, other]
}

// These plots are few enough to come up twice, and some of them are empty.
type Column = Int where 0 <= it < 4
type Row = Int where 0 <= it < 2

test "a diary keeps the first entry for each landmark, in order" (
  notes: List<(Column, Row, Bool)>,
) {
  var saved = List<Text>(), kept = List<Entry>()
  for i, (column, row, is_absurd) in notes {
    noted = Sighting { chain: i, hour: if is_absurd { -1 } else { 9 }, side: :left, distance: 900 }
    entry = Entry { plot: Plot { column, row }, noted }
    saved.push(json.encode(entry))
    is_new = kept.all(other => other.plot != entry.plot)
    if is_new and not is_absurd and landmark_in(Country(22), entry.plot) is not none {
      kept.push(entry)
    }
  }

  shelf = read_shelf("\{\"diaries\": [[22, \{\"entries\": [{saved.join(",")}]}]]}")
  expect shelf?.diaries.get(22)?.entries == kept
}

fn places_on(lines: [Int]) -> Places {
  var places = Places {}
  for line in lines {
    var journey = Journey(line)
    journey.advance(30.0)
    _ = journey.keep_watch([Plot { column: 3, row: 0 }])
    places.keep(line, :right, journey.bookmark())
  }

  places
}

test "damage to any part of a bookmark restarts its line, and costs nothing else" {
  set_time_limit(120s)
  sound = places_on([1, 13, 22])
  victim = json.encode(sound.bookmarks[13])
  var rest = copy sound
  _ = rest.bookmarks.swap_remove(13)
  for bad in unreadable {
    for damaged in spoiled(victim, bad) {
      expect read_places(json.encode(sound).replace(victim, damaged)) == rest
    }
  }
}

test "damage to any part of what she follows costs nothing else" {
  set_time_limit(120s)
  rest = places_on([13, 22])
  following = Following { plot: Plot { column: 3, row: 0 }, side: :right }
  var sound = copy rest
  sound.bookmarks[22].following = following
  (text, victim) = (json.encode(sound), json.encode(following))
  expect read_places(text) == sound
  for bad in unreadable + ["99999999999999999999999", "null", "\{}"] {
    for damaged in spoiled(victim, bad) {
      expect read_places(text.replace(victim, damaged)) == rest
    }
  }

  expect read_places(text.replace(victim, "{victim},\"following\":{victim}")) == rest
}

test "a bookmark that's readable but absurd costs no other, even after it's saved again" {
  set_time_limit(120s)
  sound = places_on([13, 22])
  victim = json.encode(sound.bookmarks[13])
  for bad in absurd + [`"NaN"`, `"Infinity"`, "null"] {
    for damaged in spoiled(victim, bad) {
      first = read_places(json.encode(sound).replace(victim, damaged)) else panic("all was lost")
      expect read_places(json.encode(first))?.bookmarks.get(22) == sound.bookmarks[22]
    }
  }
}

test "damage to the line or the side that she was last on costs no bookmark" {
  sound = places_on([1, 13])
  text = json.encode(sound)
  for bad in unreadable + absurd {
    expect read_places(text.replace(`"line":13`, "\"line\":{bad}")) == Places { ..sound, line: 22 }
    expect read_places(text.replace(`"right"`, bad)) == Places { ..sound, side: :left }
  }
}

test "a bookmark's watch is saved under the name that it has always had" {
  expect json.encode(places_on([22])).contains(`"lookout":{"since":399,"last_seen":[[`)
}

test "whatever the page saves reads back as it was" {
  for shelf in [Shelf {}, shelf_of([1, 22])] { expect read_shelf(json.encode(shelf)) == shelf }
  for places in [Places {}, places_on([9999, 1])] {
    expect read_places(json.encode(places)) == places
  }
}
