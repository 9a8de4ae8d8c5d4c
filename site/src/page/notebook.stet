// The diary that the passenger has with her, and the landmarks that are in view for her to note.
import storage
import ../bearing { Bearing }
import ../diary/diary { Diary, Entry, Shelf, Sighting }
import ../diary/wording { distance_since_noted, whereabouts }
import ../land/plots { Plot }
import ../messages { CrossedOut }
import ../numbers { floor, round }
import ../salvage { read_shelf }
import ../scene/figures { Figure }
import ../scene/picture { Picture }
import ../scene/sights { Sight }
import ./message_slips { offer_undo, tell }
import ./preferences
import ./ride

live shelf = storage.slot("diaries", Shelf {}, from_text: read_shelf)
live line = ride.journey.number
pub live current = @shelf.value.diaries.get(@line) else Diary()

pub var is_open = false

// This is none while there's no room for the window.
pub var last_picture: Picture? = none
pub live in_view: List<Sight> = @last_picture?.sights else []

pub fn toggle() { @is_open = not @is_open }

// When she changes trains, the last line's landmarks mustn't be left for her to note.
pub fn clear_view() { @last_picture = none }

// Takes in a new picture's landmarks, and writes down any news of those that she has noted.
pub fn observe(take seen: Picture?) {
  @last_picture = seen
  fresh = ride.keep_watch(@in_view.map(sight => sight.plot()))
  for sight in @in_view.filter(it => fresh.has(it.plot())) { record_return(sight.figure) }
  if ride.journey.train.is_at_station() { record_arrival() }
}

// Leaning out, she can see a little way over the line, so the side may not be her window's.
fn sighting_of(figure: Figure) -> Sighting {
  hour = floor(ride.journey.hours)
  Sighting {
    chain: ride.journey.chain(),
    hour,
    side: Bearing(ride.vantage, figure.landmark).side(),
    distance: round(figure.distance),
  }
}

fn record_return(figure: Figure) {
  (number, plot, sighting) = (@line, figure.landmark.plot, sighting_of(figure))
  if @current.has(plot) and @shelf.change(it => it.open(number).see_again(plot, sighting)) {
    place = whereabouts(sighting, preferences.units)
    tell("There’s {figure.landmark.name} again, {place}.", :sighting)
  }
}

fn record_arrival() {
  (number, plot, chain) = (@line, ride.journey.stop().church.plot, ride.journey.chain())
  entry = @current.entry(plot) else return
  if entry.awaits_arrival(chain) and @shelf.change(it => it.open(number).arrive(plot, chain)) {
    back = distance_since_noted(entry, chain, preferences.units)
    tell("This is {ride.journey.stop().name}. You noted its church {back} back.", :arrival)
  }
}

// Writes a landmark in the diary, or opens the diary at it if it's there already.
pub fn note(figure: Figure) {
  (number, plot) = (@line, figure.landmark.plot)
  entry = Entry { plot, noted: sighting_of(figure) }
  if @shelf.change(it => it.open(number).add(entry)) {
    tell("{figure.landmark.name} is in your diary.", :reply)
  } else {
    @is_open = true
    Window.scroll_into_view("entry-{plot.column}-{plot.row}")
  }
}

// The nearest landmark in view, of those that are in her diary or of those that aren't.
pub fn nearest_in_view(is_noted: Bool) -> Figure? {
  choices = @in_view.filter(sight => @current.has(sight.plot()) == is_noted)
  choices.min_by(sight => round(sight.figure.distance))?.figure
}

pub fn note_nearest() {
  if nearest_in_view(is_noted: false) is some(nearest) {
    note(nearest)
  } else {
    tell("There’s nothing new in sight.", :reply)
  }
}

pub fn cross_out(plot: Plot, name: Str) {
  number = @line
  entry = @shelf.change(it => it.open(number).cross_out(plot)) else return
  ride.stop_following_in_saved_place(plot)
  offer_undo("{name} is crossed out.", CrossedOut { line: number, entry })
}

pub fn restore(entries: [CrossedOut]) {
  @shelf.change(it => for each in entries { it.open(each.line).restore(each.entry) })
}
