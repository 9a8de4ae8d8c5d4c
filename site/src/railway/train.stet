// The train, which runs from stop to stop and waits at each.
import json { Json }
import ./route { chain_meters }

// These are in meters and seconds.
const top_speed = 22.35
const acceleration = 0.8
const braking = 0.9
const crawl = 0.4
pub const wait_at_station = 14.0

// `town` is the stop that it's making for, or standing at while it has seconds left to `wait`.
pub data Train { chain: F64, town: Size, speed: F64 = top_speed, wait: F64 = 0.0 }
Train is Json

pub fn Train.is_at_station(self) -> Bool { @wait > 0.0 }

// Runs for a fraction of a second. `stop` is the chain where the station of its town is.
pub fn Train.run(edit self, seconds: F64, stop: F64) {
  if @is_at_station() {
    @wait = max(0.0, @wait - seconds)
    if @wait == 0.0 { @town += 1 }
    return
  }

  safe_speed = crawl + (2.0 * braking * (stop - @chain) * chain_meters).sqrt()
  @speed = min(@speed + acceleration * seconds, min(top_speed, safe_speed))
  @chain += @speed * seconds / chain_meters
  if @chain >= stop {
    self = Train { chain: stop, town: @town, speed: 0.0, wait: wait_at_station }
  }
}

test "the train stops exactly at the platform, waits, and then makes for the next town" {
  step = each(0.016, 0.25)
  var train = Train { chain: 0.0, town: 1 }, last_speed = 0.0, waited = 0.0
  while not train.is_at_station() {
    last_speed = train.speed
    train.run(step, 100.0)
  }

  expect train.chain == 100.0 and last_speed < 1.5
  while train.town == 1 {
    train.run(step, 100.0)
    waited += step
  }

  expect train.chain == 100.0 and train.town == 2 and 13.9 < waited < 14.3
}
