// A saved diary holds only plots and chains, and a bookmark only one peg. The rest is worked out
// again, so a change to the land, its names or the survey would rewrite what people have saved.
// These tests pin what was there when they saved it. If one fails, undo the change, and don't
// update it.
import codec
import json
import sha256
import ./journey { Journey }
import ./land/country { Country, LineNumber }
import ./land/landmarks { landmark_in }
import ./land/plots { Plot }
import ./railway/line { Line }
import ./railway/survey

fn standing_in(number: LineNumber, column: Int, row: Int) -> Text {
  found = landmark_in(Country(number), Plot { column, row }) else return "nothing"
  "{found.name}: {found.kind.name} at {found.x}, {found.y}"
}

test standing_in {
  22, 3, 0 => "Penfield Castle: castle at 7243, 1261"
  22, 6, 0 => "St Giles’s, Ashstead: town at 13502, 1240"
  22, 3, 1 => "St Mary’s, Blackmead: village at 7041, 2995"
  22, 1, 0 => "Birchgarth Light: lighthouse at 3660, 603"
  22, 1, 1 => "Kingsminster Stones: stones at 2320, 3313"
  22, 2, 1 => "nothing"
}

test "line 22 stops at Marlcroft, Ashstead and Rushcombe" {
  stops = Journey(22).route.stops[2..].map(stop => "{stop.name} at {stop.chain}")
  expect stops == ["Marlcroft at 661", "Ashstead at 973", "Rushcombe at 1298"]
}

fn fingerprint(lines: [Text]) -> Text { codec.hex(sha256.sha256(lines.join("\n"))[..6]) }

// Every plot that's in sight for 110 miles, which is far enough to use every place name.
fn landmarks_fingerprint(number: LineNumber) -> Text {
  var lines = List<Text>()
  for column in -6..90 {
    for row in -9..9 { lines.push(standing_in(number, column, row)) }
  }

  fingerprint(lines)
}

test landmarks_fingerprint {
  1    => "cead9d97a4c2"
  22   => "719eedd595b2"
  9999 => "32f4a23a43f5"
}

// Every peg as far as the twentieth town.
fn railway_fingerprint(number: LineNumber) -> Text {
  var built = Line(survey.first_peg(Country(number)))
  for town in 1..=20 { _ = survey.extend(edit built, Country(number), town) }
  fingerprint(built.pegs.map(peg => "{peg.x} {peg.y} {peg.rail} {peg.work().name}"))
}

test railway_fingerprint {
  1    => "38d2f57ff16a"
  22   => "b499ee55724b"
  9999 => "d67f2908262e"
}

// The peg of each station as far as the fifth. On these lines a building is in the survey's way.
fn stations_fingerprint(number: LineNumber) -> Text {
  var built = Line(survey.first_peg(Country(number))), lines = List<Text>()
  for town in 1..=5 {
    _ = survey.extend(edit built, Country(number), town)
    lines.push(json.encode(built.last()))
  }

  fingerprint(lines)
}

test stations_fingerprint {
  43   => "a5127c35bc3a"
  4150 => "97df801a2367"
  9797 => "9779e2888013"
}
