// How the page words distances and the train's progress.
import ./journey { Journey }
import ./numbers { round }
import ./railway/distance_posts { tenths_at }
import ./railway/line { Peg, chain_millimeters }
import ./railway/route { chain_meters }
import ./units { Units }

const mile_meters = 1609.344
const yard_meters = 0.9144
const foot_meters = 0.3048

// A place on the line. It rounds down, so the whole number is always the last post's.
pub fn place_in_words(chain: Size, units: Units) -> Text {
  "{units.heading()} {tenths_in_words(tenths_at(chain, units))}"
}

pub fn distance_in_words(meters: F64, units: Units) -> Text {
  is_short = meters < 800.0
  match units {
    :miles if is_short => "{round(meters / yard_meters / 10.0) * 10} yards"
    :miles => "{(meters / mile_meters).to_fixed(1)} miles"
    :kilometers if is_short => "{round(meters / 10.0) * 10} meters"
    :kilometers => tenths_in_words(round(meters / 100.0)) + " km"
  }
}

fn tenths_in_words(tenths: Int) -> Text { "{tenths / 10}.{tenths % 10}" }

pub fn height_in_words(meters: F64, units: Units) -> Text {
  match units {
    :miles => "{round(meters / foot_meters).with_commas()} feet"
    :kilometers => "{round(meters).with_commas()} meters"
  }
}

pub fn next_stop_in_words(journey: Journey, units: Units) -> Text {
  if journey.train.is_at_station() { return "Standing at {journey.stop().name}" }
  meters = (F64(journey.stop().chain) - journey.train.chain) * chain_meters
  "{journey.stop().name} in {distance_in_words(meters, units)}"
}

// The work and the gradient between one peg and the next.
pub fn track_in_words(from: Peg, to: Peg) -> Text {
  rise = to.rail - from.rail
  if rise.abs() < 40 { return "{from.work().label}, level" }
  way = if rise > 0 { "climbing" } else { "falling" }
  "{from.work().label}, {way} 1 in {chain_millimeters / rise.abs()}"
}

test "the steepest slope reads as 1 in 40" {
  peg = Peg { chain: 0, x: 0, y: 0, heading: 0, ground: 25_000, rail: 20_000 }
  expect track_in_words(peg, Peg { ..peg, rail: 20_500 }) == "In a cutting, climbing 1 in 40"
  expect track_in_words(peg, Peg { ..peg, rail: 19_800 }) == "In a cutting, falling 1 in 100"
  expect track_in_words(peg, peg) == "In a cutting, level"
}

test "each work is called what it is" {
  pegs = [40_000, 25_000, 20_000, 15_000, -3000].map(ground => {
    Peg { chain: 0, x: 0, y: 0, heading: 0, ground, rail: 20_000 }
  })

  expect pegs.map(peg => track_in_words(peg, peg)) == [
    "In a tunnel, level",
    "In a cutting, level",
    "On open ground, level",
    "On an embankment, level",
    "On a bridge, level",
  ]
}

expect [79, 80, 1000].map(it => place_in_words(it, :miles)) == ["Mile 0.9", "Mile 1.0", "Mile 12.5"]
expect [0, 397, 398].map(it => place_in_words(it, :kilometers)) == ["Km 0.0", "Km 7.9", "Km 8.0"]
expect [999.4, 999.5].map(it => height_in_words(it, :kilometers)) == ["999 meters", "1,000 meters"]
expect distance_in_words(130.0, :miles) == "140 yards"
expect distance_in_words(4023.0, :miles) == "2.5 miles"

test "a metric distance is to the nearest ten meters under 800, and then to the nearest tenth" {
  (meters, words) = each(
    (0.0, "0 meters"),
    (134.9, "130 meters"),
    (135.0, "140 meters"),
    (799.9, "800 meters"),
    (800.0, "0.8 km"),
    (1649.9, "1.6 km"),
    (1650.0, "1.7 km"),
    (9950.0, "10.0 km"),
  )
  expect distance_in_words(meters, :kilometers) == words
}
