// The sentences of a diary entry.
import ../bearing { Bearing }
import ../day { time_in_words }
import ../land/country { Country }
import ../land/landmarks { Landmark, landmark_in }
import ../land/plots { Plot }
import ../numbers { round }
import ../railway/route { chain_meters }
import ../units { Units }
import ../words { distance_in_words, height_in_words, place_in_words }
import ./diary { Entry, Sighting }

pub data Remark { chain: Size, text: Text, is_arrival: Bool = false }

pub fn Remark.place(self, units: Units) -> Text { place_in_words(@chain, units) }

// All that an entry records, in the order of the line.
pub fn remarks(entry: Entry, units: Units) -> List<Remark> {
  var all: List<Remark> = [
    Remark { chain: entry.noted.chain, text: "Noted {whereabouts(entry.noted, units)}" },
  ]
  for sighting in entry.again {
    all.push(Remark { chain: sighting.chain, text: "Seen again, {whereabouts(sighting, units)}" })
  }

  if entry.arrival is some(chain) {
    text = "Stopped at its station, {distance_since_noted(entry, chain, units)} later"
    all.push(Remark { chain, text, is_arrival: true })
  }

  all.sorted_by(remark => remark.chain)
}

pub fn distance_since_noted(entry: Entry, chain: Int, units: Units) -> Text {
  distance_in_words(F64(chain - entry.noted.chain) * chain_meters, units)
}

pub fn whereabouts(sighting: Sighting, units: Units) -> Text {
  "{distance_in_words(F64(sighting.distance), units)} off to the {sighting.side.name}"
}

pub fn where_now(bearing: Bearing, units: Units) -> Text {
  if bearing.is_left_behind { return "Left behind" }
  turn = bearing.angle.abs()
  way = if turn <= 45.0 { "ahead," } else if turn >= 135.0 { "behind," } else { "off" }
  "Now {distance_in_words(bearing.distance, units)} {way} to the {bearing.side().name}"
}

// What a landmark is, and when it was noted.
pub fn caption(country: Country, landmark: Landmark, entry: Entry, units: Units) -> Text {
  kind = if landmark.kind == :peak {
    "Peak of {height_in_words(landmark.foot(country).z, units)}"
  } else {
    "{landmark.kind.label}"
  }

  "{kind} · {time_in_words(F64(entry.noted.hour))}"
}

test "an arrival takes its place among the sightings" {
  noted = Sighting { chain: 40, hour: 9, side: :left, distance: 3219 }
  behind = Sighting { chain: 500, hour: 12, side: :right, distance: 457 }
  entry = Entry { plot: Plot { column: 0, row: 0 }, noted, again: [behind], arrival: 440 }
  expect remarks(entry, :miles).map(remark => "{remark.place(:miles)} {remark.text}") == [
    "Mile 0.5 Noted 2.0 miles off to the left",
    "Mile 5.5 Stopped at its station, 5.0 miles later",
    "Mile 6.2 Seen again, 500 yards off to the right",
  ]
  expect remarks(entry, :kilometers).map(remark => "{remark.place(:kilometers)} {remark.text}") == [
    "Km 0.8 Noted 3.2 km off to the left",
    "Km 8.8 Stopped at its station, 8.0 km later",
    "Km 10.0 Seen again, 460 meters off to the right",
  ]
}

test "a landmark is ahead or behind within 45° of the line, and otherwise off to one side" {
  (angle, words) = each(
    (45.0, "ahead, to the left"),
    (45.1, "off to the left"),
    (134.9, "off to the left"),
    (135.0, "behind, to the left"),
    (-0.1, "ahead, to the right"),
    (-45.1, "off to the right"),
    (-135.0, "behind, to the right"),
  )
  expect where_now(Bearing { angle, distance: 4023.0 }, :miles) == "Now 2.5 miles {words}"
}

test "a peak's caption gives its height in feet" {
  country = Country(1)
  far_north = List.filled_by(30, column => Plot { column, row: 4 })
  found = far_north.filter_map(plot => landmark_in(country, plot))
  peak = found.first_where(it => it.kind == :peak) else panic("there's no peak")
  noted = Sighting { chain: 0, hour: 42, side: :left, distance: 9000 }
  feet = round(country.height(F64(peak.x), F64(peak.y)) * 3.28084).with_commas()
  expect caption(country, peak, Entry { plot: peak.plot, noted }, :miles)
    == "Peak of {feet} feet · Day 2, dusk"
}
