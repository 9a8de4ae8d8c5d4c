const mill = Plot { column: 1, row: 0 }
const church = Plot { column: 2, row: 1 }

fn at(chain: Size) -> Sighting { Sighting { chain, hour: 9, side: :left, distance: 900 } }

fn two_entries() -> Diary {
  var diary = Diary()
  _ = diary.add(Entry { plot: mill, noted: at(10) })
  _ = diary.add(Entry { plot: church, noted: at(30) })
  diary
}

test "noting a landmark twice keeps the first note" {
  var diary = two_entries()
  is_added = diary.add(Entry { plot: mill, noted: at(50) })
  expect not is_added and diary == two_entries()
}

test "reappearances are kept in the order of the line, and only for what was noted" {
  var diary = two_entries()
  for chain in [30, 49, 90, 90, 60, 91, 140] { _ = diary.see_again(church, at(chain)) }
  _ = diary.see_again(Plot { column: 9, row: 9 }, at(200))
  expect diary.entries.map(entry => entry.again.size) == [0, 2]
  expect diary.entries[1].again == [at(90), at(140)]
}

test "a church arrives once, and not if it was noted from its own platform" {
  var diary = two_entries()
  answers = [diary.arrive(church, 30), diary.arrive(church, 300), diary.arrive(church, 300)]
  expect answers == [false, true, false] and diary.entries[1].arrival == 300
}

test "an entry that's crossed out and put back has its old place" {
  var diary = two_entries()
  entry = diary.cross_out(mill) else panic("the mill wasn't there")
  expect not diary.has(mill)
  diary.restore(entry)
  expect diary.newest_first().map(it => it.plot) == [church, mill]
}

test "a landmark that was crossed out twice is whole again, whichever Undo comes first" {
  first = Entry { plot: church, noted: at(30), again: [at(90)], arrival: 300 }
  second = Entry { plot: church, noted: at(310), again: [at(340)] }
  var diary = Diary()
  for entry in each([first, second], [second, first]) { diary.restore(entry) }
  expect diary.entries == [Entry { ..first, again: [at(90), at(340)] }]
}

test "a church that's seen before and after its station keeps both sightings and the arrival" {
  var diary = two_entries()
  _ = diary.see_again(church, at(90))
  _ = diary.arrive(church, 300)
  _ = diary.see_again(church, at(340))
  whole = Entry { plot: church, noted: at(30), again: [at(90), at(340)], arrival: 300 }
  expect diary.entry(church) == whole
  crossed_out = diary.cross_out(church)
  expect crossed_out == whole
}

test "of two landmarks that were noted from one spot, the later comes first" {
  var diary = Diary()
  for plot in [mill, church] { _ = diary.add(Entry { plot, noted: at(10) }) }
  expect diary.newest_first().map(it => it.plot) == [church, mill]
}
