// One ride on one line: the route, the train on it, the landmarks round it, when each was last
// in view, the one that she's following, and the time of day.
import json { Json }
import ./bearing { Vantage, vantage_at }
import ./day { hours_after }
import ./diary/reappearance_watch { ReappearanceWatch }
import ./following { Following }
import ./land/atlas { Atlas }
import ./land/country { Country, LineNumber }
import ./land/plots { Plot }
import ./numbers { Point, floor }
import ./railway/route { Origin, Route, Stop, start_of_line }
import ./railway/train { Train, wait_at_station }

// The passenger joins the train a little way past the second station, so that there's line behind.
const first_town = 2
const boarding_chains = 60
const boarding_hour = 7.95

// The train moves in steps of at most this many seconds, so that it brakes the same at any pace.
const longest_step = 0.25

pub type Journey {
  pub readonly number: LineNumber,
  pub readonly route: Route,
  pub readonly atlas: Atlas,
  pub readonly train: Train,
  pub readonly hours: F64,
  watch: ReappearanceWatch,
  pub following: Following? = none,
}
  // The window's landmarks come from the atlas, and the diary's from the route. They're the same.
  claim @atlas.country == Country(@number) and @route.country == Country(@number)

// All that has to be saved for a journey to go on later. The page didn't always save a watch.
// A new field belongs in salvage.stet's BookmarkWithoutFollowing too, or damage to `following` will
// lose it.
pub data Bookmark {
  origin: Origin,
  train: Train,
  hours: F64,
  watch: ReappearanceWatch? = none,
  following: Following? = none,
}

// Saved text has always called the watch this.
Bookmark is Json { watch as "lookout" }

// No count of chains, towns or hours gets this high in a hundred years at the fastest pace.
pub const largest_count = 60_000_000_000

fn Bookmark.is_in_range(self) -> Bool {
  @origin.town <= @origin.peg.chain <= largest_count
    and 0 < @train.town - @origin.town <= 2
    and @train.speed >= 0.0
    and 0.0 <= @train.wait <= wait_at_station
    and 0.0 <= @hours <= F64(largest_count)
}

pub fn Journey.new(number: LineNumber) -> Journey {
  var route = Route(Country(number), start_of_line(Country(number)))
  route.center_on(first_town)
  train = Train { chain: F64(route.stop(first_town - 1).chain + boarding_chains), town: first_town }
  assemble(number, route, train, boarding_hour, ReappearanceWatch(floor(train.chain)))
}

// Returns none if the bookmark makes no sense on this line, as when it was edited by hand.
pub fn Journey.resume(number: LineNumber, bookmark: Bookmark) -> Journey? {
  // The watch for reappearances goes on from where it was left.
  claim if result is some(journey) and bookmark.watch is some(saved) {
    identical(journey.watch, saved)
  }

  claim if result is some(journey) { journey.following == bookmark.following }

  train = bookmark.train
  watch = bookmark.watch else ReappearanceWatch(floor(train.chain))
  if not (bookmark.is_in_range() and bookmark.origin.is_at_its_town(Country(number))) {
    return none
  }

  var route = Route(Country(number), bookmark.origin)
  route.center_on(train.town)
  to = route.stop(train.town).chain
  from = if train.is_at_station() { to } else { route.stop(train.town - 1).chain }
  if F64(from) <= train.chain <= F64(to) and watch.is_possible_at(floor(train.chain)) {
    var journey = assemble(number, route, train, bookmark.hours, watch)
    journey.following = bookmark.following
    journey
  } else {
    none
  }
}

fn assemble(
  number: LineNumber,
  take route: Route,
  train: Train,
  hours: F64,
  take watch: ReappearanceWatch,
) -> Journey {
  proved require route.country == Country(number)

  var atlas = Atlas(route.country)
  atlas.center_on(route.place_at(train.chain))
  Journey { number, route, atlas, train, hours, watch }
}

pub fn Journey.bookmark(self) -> Bookmark {
  claim identical(result.watch, some(@watch)) and result.following == @following

  Bookmark {
    origin: @route.origin(),
    train: @train,
    hours: @hours,
    watch: @watch,
    following: @following,
  }
}

// Records which landmarks are in view, and returns those of them that have reappeared.
pub fn Journey.keep_watch(edit self, in_view: [Plot]) -> List<Plot> {
  @watch.update(in_view, @chain())
}

pub fn Journey.advance(edit self, seconds: F64) {
  chain_before = @chain()
  var remaining = seconds
  while remaining > 0.0 {
    @step(min(remaining, longest_step))
    remaining -= longest_step
  }

  if @chain() != chain_before { @atlas.center_on(@place()) }
}

fn Journey.step(edit self, seconds: F64) {
  town_before = @train.town
  @train.run(seconds, F64(@stop().chain))
  @hours = hours_after(@hours, seconds)

  // A survey takes a few frames' time, which isn't noticed while the train is standing still.
  if @train.town != town_before { @route.center_on(@train.town) }
}

// The last peg that the passenger has passed.
pub fn Journey.chain(self) -> Size { floor(@train.chain) }

pub fn Journey.place(self) -> Point { @route.place_at(@train.chain) }

pub fn Journey.is_underground(self) -> Bool { @route.work_at(@train.chain) == :tunnel }

pub fn Journey.vantage(self) -> Vantage { vantage_at(@route, @train.chain) }

// The stop that the train is standing at or making for.
pub fn Journey.stop(self) -> read Stop { @route.stop(@train.town) }
