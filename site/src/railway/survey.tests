import ../land/country { LineNumber }
import ../land/landmarks { landmark_in }
import ../land/plots { Plot }
import ./line { Work }
import ./route { rail_point }

fn surveyed(country: Country, towns: Int) -> Line {
  var line = Line(first_peg(country))
  for number in 1..=towns { _ = extend(edit line, country, number) }
  line
}

test "the line reaches each town, beside its church" {
  country = Country(each(1, 2, 77, 9999))
  var line = Line(first_peg(country))
  for number in 1..=25 {
    _ = extend(edit line, country, number)
    end = point(meters(line.last().x), meters(line.last().y), 0.0)
    expect 80.0 < map_distance(end, town(country, number).foot(country)) < 180.0
    expect line.last().work() != :tunnel and line.last().work() != :bridge
  }
}

test "each peg records the ground that's really there" {
  country = Country(5)
  for peg in surveyed(country, 3).pegs {
    expect (meters(peg.ground) - country.height(meters(peg.x), meters(peg.y))).abs() < 0.001
  }
}

test "a long line has every kind of work, and is mostly in daylight" {
  pegs = surveyed(Country(each(1, 2, 77)), 15).pegs
  for work in Work.all { expect pegs.any(peg => peg.work() == work) }
  expect pegs.count(peg => peg.work() == :tunnel) * 8 < pegs.size
}

test "the route that's built costs no more than any that was turned down" {
  country = Country(each(1..9))
  var line = Line(first_peg(country))
  rejected = extend(edit line, country, 1)
  path = line.pegs[1..].map(peg => point(meters(peg.x), meters(peg.y), 0.0))
  cost = estimate(country, path, meters(line.first().rail), station_site(country, 1))
  expect rejected.size == 19 and rejected.all(trial => trial.cost >= cost)
}

test "on any line, the survey reaches its towns and records the real ground" (number: LineNumber) {
  set_time_limit(120s)
  country = Country(number)
  line = surveyed(country, 2)
  end = point(meters(line.last().x), meters(line.last().y), 0.0)
  expect 80.0 < map_distance(end, town(country, 2).foot(country)) < 180.0
  for peg in line.pegs {
    expect (meters(peg.ground) - country.height(meters(peg.x), meters(peg.y))).abs() < 0.001
  }
}

// How near the middle of the track comes to a spot on the map, if that's under 50 meters.
fn gap_to(line: Line, spot: Point) -> F64 {
  var gap = 50.0
  for i in 1..line.pegs.size {
    (from, to) = (rail_point(line.pegs[i - 1]), rail_point(line.pegs[i]))
    if map_distance(from, spot) > 75.0 { continue }
    for step in 0..40 {
      gap = min(gap, map_distance(from.mix(to, F64(step) / 40.0), spot))
    }
  }

  gap
}

test "line 43 goes round the village church at mile 10, and not through its nave" {
  country = Country(43)
  church = landmark_in(country, Plot { column: 7, row: 0 }) else panic("there's no church")
  expect gap_to(surveyed(country, 4), church.foot(country) + point(15.0, 0.0, 0.0)) > 10.0
}

// The buildings that a train would hit, whose coaches reach 1.4 meters from the middle of the
// track.
fn struck(number: LineNumber, towns: Int) -> List<Text> {
  country = Country(number)
  line = surveyed(country, towns)
  plots = List.filled_by(8 * (2 * towns + 1), i => Plot { column: i / 8, row: i % 8 - 4 })
  plots.filter_map(plot => {
    landmark = try landmark_in(country, plot)
    (length, radius) = match landmark.kind {
      :town | :village => (32, 5.7)
      :castle => (0, 25.0)
      :stones => (0, 19.0)
      :windmill | :lighthouse | :peak => (0, 5.2)
    }

    spine = List.filled_by(length + 1, east => landmark.foot(country) + point(F64(east), 0.0, 0.0))
    if spine.any(spot => gap_to(line, spot) < radius + 1.4) { some(landmark.name) } else { none }
  })
}

test "the line goes round a building of each kind that stands on its cheapest route" {
  // Line 716 needs a tighter curve than usual, and line 9999 would clip just a corner.
  expect struck(each(40, 298, 716, 1193, 4150, 4769, 9797, 9999), 3) == []
}

test "on any line, the train hits no building" (number: LineNumber) {
  set_time_limit(120s)
  expect struck(number, 3) == []
}
