// Ways to put the train where a test needs it. The helpers for page tests are in page/tabs.tests.
import ./journey { Bookmark, Journey }
import ./land/country { LineNumber }
import ./railway/line { Work }

// A line's journey, with the train at just this distance along it.
pub fn at_chain(number: LineNumber, chain: F64) -> Journey {
  var journey = Journey(number)
  advance_to(edit journey, chain)
  journey
}

// Takes the train on to within a few millimeters past a chain, unless it's there already.
pub fn advance_to(edit journey: Journey, chain: F64) {
  // The train never covers two chains in a second, so only the shortest step can overshoot.
  while journey.train.chain < chain {
    journey.advance(((chain - journey.train.chain) / 2.0).clamp(0.0001, 0.25))
  }
}

// Rides on to a place that's known by what's there, and not by its chain.
pub fn ridden_until(take journey: Journey, is_there: fn(Journey) -> Bool) -> Journey {
  while not is_there(journey) { journey.advance(0.25) }
  journey
}

// Whether the train has this kind of work for two chains each way.
pub fn is_deep_in(journey: Journey, work: Work) -> Bool {
  [-2.0, -1.0, 0.0, 1.0, 2.0].all(
    ahead => journey.route.work_at(journey.train.chain + ahead) == work
  )
}

// The same journey at another time of day.
pub fn at_hour(journey: Journey, hours: F64) -> Journey {
  Journey.resume(journey.number, Bookmark { ..journey.bookmark(), hours }) else panic("refused")
}
