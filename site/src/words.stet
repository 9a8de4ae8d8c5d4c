// How the page words distances and the train's progress.
import ./journey { Journey }
import ./numbers { round }
import ./railway/line { chains_per_mile }
import ./railway/route { chain_meters }

const mile_meters = 1609.344
const yard_meters = 0.9144

// A place on the line. It rounds down, so the whole number is always the last milepost's.
pub fn mile_at(chain: Size) -> Text { "{chain / chains_per_mile}.{chain % chains_per_mile / 8}" }

pub fn distance_in_words(meters: F64) -> Text {
  if meters < 800.0 { return "{round(meters / yard_meters / 10.0) * 10} yards" }
  "{(meters / mile_meters).to_fixed(1)} miles"
}

pub fn next_stop_in_words(journey: Journey) -> Text {
  if journey.train.is_at_station() { return "Standing at {journey.stop().name}" }
  meters = (F64(journey.stop().chain) - journey.train.chain) * chain_meters
  "{journey.stop().name} in {distance_in_words(meters)}"
}

expect mile_at(79) == "0.9" and mile_at(80) == "1.0" and mile_at(1000) == "12.5"
expect distance_in_words(130.0) == "140 yards" and distance_in_words(4023.0) == "2.5 miles"
