import ./helpers { advance_to }
import ./railway/distance_posts { posts_between }
import ./railway/line { Peg }

test "two hours' ride calls at every town and passes every milepost, in order" {
  var journey = Journey(each(1, 42))
  var towns = List<Int>(), miles = List<Int>()
  for _ in 0..900 {
    before = journey.chain()
    journey.advance(8.0)
    miles += posts_between(before, journey.chain(), :miles).map(post => post.number)
    is_new_call = journey.train.is_at_station() and towns.last() != journey.stop().town
    if is_new_call { towns.push(journey.stop().town) }
  }

  expect towns.size > 15 and towns == List.filled_by(towns.size, i => i + 2)
  expect miles.size > 70 and miles == List.filled_by(miles.size, i => miles[0] + i)
  expect journey.route.line.pegs.size < 2500
}

test "a journey goes on from its bookmark just as it would have" {
  var journey = Journey(7)
  journey.advance(each(0.0, 1500.0))
  saved = json.decode<Bookmark>(json.encode(journey.bookmark()))
  var resumed = Journey.resume(7, saved) else panic("the bookmark was refused")
  journey.advance(900.0)
  resumed.advance(900.0)
  expect resumed.train == journey.train and resumed.route.line.pegs == journey.route.line.pegs
}

const mill = Plot { column: 1, row: 0 }

fn saved_and_resumed(bookmark: Bookmark) -> Journey {
  Journey.resume(7, json.decode<Bookmark>(json.encode(bookmark))) else panic("it was refused")
}

test "however a ride is cut into sittings, the same looks find a reappearance" (
  stages: List<(Bool, Bool)>,
) {
  set_time_limit(120s)
  var unbroken = Journey(7), broken = copy unbroken
  for (is_in_view, ends_sitting) in stages[..min(stages.size, 10)] {
    in_view: List<Plot> = if is_in_view { [mill] } else { [] }
    unbroken.advance(7.0)
    broken.advance(7.0)
    (wanted, found) = (unbroken.keep_watch(in_view), broken.keep_watch(in_view))
    expect found == wanted
    if ends_sitting { broken = saved_and_resumed(broken.bookmark()) }
  }
}

test "the quarter mile starts at a bookmark that was saved with no watch" {
  var journey = Journey(7)
  journey.advance(60.0)
  var resumed = saved_and_resumed(Bookmark { ..journey.bookmark(), watch: none })
  gap = each(19, 20)
  advance_to(edit resumed, F64(journey.chain() + gap))
  fresh = resumed.keep_watch([mill])
  expect fresh.has(mill) == (gap == 20)
}

test "a bookmark whose watch has seen what's still to come, or is absurd, is refused" {
  journey = Journey(7)
  chain = each(journey.chain() + 1, -1, Int.min_value())
  saved = each(
    `{"since": ?}`.replace("?", "{chain}"),
    `{"since": 0, "last_seen": [[{"column": 1, "row": 0}, ?]]}`.replace("?", "{chain}"),
  )
  expect Journey.resume(7, Bookmark {
    ..journey.bookmark(),
    watch: json.decode<ReappearanceWatch>(saved),
  }) is none
}

test "a bookmark whose train is off its line is refused" {
  good = Journey(7).bookmark()
  expect Journey.resume(7, Bookmark { ..good, train: Train { ..good.train, chain: 1e9 } }) is none
  expect Journey.resume(7, Bookmark { ..good, train: Train { ..good.train, town: 9000 } }) is none
}

test "a bookmark whose train is running backward, past mileposts it has counted, is refused" {
  good = Journey(7).bookmark()
  expect Journey.resume(7, Bookmark { ..good, train: Train { ..good.train, speed: -9.0 } }) is none
}

test "a bookmark whose train is waiting between stations is refused" {
  good = Journey(7).bookmark()
  expect Journey.resume(7, Bookmark { ..good, train: Train { ..good.train, wait: 1.0 } }) is none
}

test "a bookmark with an absurd hour or town is refused" {
  good = Journey(7).bookmark()
  town = 70_000_000_000_000_000
  (origin, train) = (Origin { ..good.origin, town }, Train { ..good.train, town: town + 2 })
  expect Journey.resume(7, Bookmark { ..good, origin, train }) is none
  expect Journey.resume(7, Bookmark { ..good, hours: 1e300 }) is none
}

// The bookmark with each of its numbers in turn replaced.
fn damaged(good: Bookmark, number: F64) -> List<Bookmark> {
  (peg, train, whole) = (good.origin.peg, good.train, floor(number))
  size = whole.clamp(0, (1 << 56) - 2)
  pegs = [
    Peg { ..peg, chain: size },
    Peg { ..peg, x: whole },
    Peg { ..peg, y: whole },
    Peg { ..peg, ground: whole },
    Peg { ..peg, rail: max(whole, 7000) },
  ]
  trains = [
    Train { ..train, chain: number },
    Train { ..train, town: size },
    Train { ..train, speed: number },
    Train { ..train, wait: number },
  ]
  far_off = Origin { town: size, peg }
  pegs.map(it => Bookmark { ..good, origin: Origin { ..good.origin, peg: it } })
    + trains.map(it => Bookmark { ..good, train: it })
    + [Bookmark { ..good, origin: far_off, train: Train { ..train, town: size + 2 } }]
    + [Bookmark { ..good, hours: number }]
}

test "a damaged bookmark is refused, or else its train calls at the next station and goes on" {
  set_time_limit(120s)
  start = Journey(7)
  for bookmark in damaged(start.bookmark(), each(-1e300, -50.0, 0.0, 1.0, 9e7, 1e17, 1e300)) {
    var journey = Journey.resume(7, bookmark) else continue
    var calls = Set<Text>()
    for _ in 0..40 {
      journey.advance(8.0)
      if journey.train.is_at_station() { calls.add(journey.stop().name) }
    }

    expect calls == Set.of([start.stop().name]) and journey.train.town == start.train.town + 1
    expect 0.0 <= bookmark.hours < journey.hours and journey.place().z < 500.0
  }
}

test "every bookmark of a real journey is accepted, at stations and between them" {
  set_time_limit(120s)
  var journey = Journey(7)
  while journey.train.town < 4 {
    journey.advance(13.0)
    expect Journey.resume(7, journey.bookmark())?.train == journey.train
  }
}

test "the sun and the train keep step, whether the frames are short or long" {
  frames = each(10, 6000)
  var journey = Journey(22)
  for _ in 0..frames { journey.advance(100.0 / F64(frames)) }

  // A hundred seconds is an hour of daylight, and 111.1 chains at 50 miles an hour.
  expect (journey.hours - 8.95).abs() < 1e-6 and (journey.train.chain - 510.1).abs() < 0.01
}
