// A ring over each landmark that's in view, which gains the landmark's name once it's noted.
import browser
import page
import ../labels { Area, Layout, area_at }
import ../land/plots { Plot }
import ../numbers { round }
import ../rings { top_margin }
import ../scene/camera { Pixel, pixel }
import ../scene/figures { Figure }
import ../scene/sights { Sight }
import ../words { distance_in_words }
import ./follower
import ./notebook
import ./pointer
import ./preferences

var shows_hint = true

// How much room each marker's words take. The style sheet hides most, and those take none.
var sizes = Map<Plot, Pixel>()
var sit_back: Area? = none
var hint: Area? = none

// Someone who only wants to gaze shouldn't have to tap anything to be rid of the hint.
task retire_hint {
  await sleep(25s)
  @shows_hint = false
}

task watch_sit_back {
  await page.watch_rect(".sit-back", found => @sit_back = found.map(area_of))
}

task watch_hint {
  run while @shows_hint

  await page.watch_rect(".hint", found => @hint = found.map(area_of))
}

// The window is in the page's top left corner, so the two count pixels alike.
fn area_of(rect: page.Rect) -> Area { area_at(rect.x, rect.y, pixel(rect.width, rect.height)) }

fn measure(words: HTMLElement, plot: Plot) {
  ResizeObserver(_ => {
    box = words.get_bounding_client_rect()
    @sizes.retain((other, _) => notebook.in_view.any(sight => sight.plot() == other))
    @sizes[plot] = pixel(box.width, box.height)
  }).observe(words)
}

// The followed name is placed first, and then the nearest. What a ring says under the pointer is
// last, so it moves none.
fn place_names(screen: Pixel) -> Map<Plot, Area> {
  room = Area { left: 0.0, top: top_margin, right: screen.x, bottom: screen.y }
  controls: List<Area> = if @sit_back is some(button) { [button] } else { [] }
  var layout = Layout(room, controls, notebook.in_view.map(sight => sight.ring))
  var placed = Map<Plot, Area>()
  in_turn = notebook.in_view.sorted_by(sight => {
    plot = sight.plot()
    (plot != follower.followed?.plot, not notebook.current.has(plot), round(sight.figure.distance))
  })

  for sight in in_turn {
    size = @sizes.get(sight.plot()) else continue
    if size.x > 0.0 and layout.place(sight.ring, size) is some(name) { placed[sight.plot()] = name }
  }

  placed
}

// The hint lies over the view, so it has to give way to whatever comes under it.
fn has_room_for_hint(names: Map<Plot, Area>) -> Bool {
  area = @hint else return false
  area.top >= top_margin
    and not notebook.in_view.any(sight => area.covers_ring(sight.ring))
    and names.all((_, name) => area.is_apart_from(name))
    and (@sit_back.map(button => area.is_apart_from(button)) else true)
}

pub view Markers(screen: Pixel) {
  live placed = place_names(screen)

  <div class="markers" role="group" aria-label="Landmarks in view" tabindex="-1">
    for sight in notebook.in_view key sight.plot() {
      <Marker sight={sight} name={@placed.get(sight.plot())}/>
    }
  </div>
  if @shows_hint and notebook.current.entries.is_empty() {
    <p class="hint" class.left-out={not has_room_for_hint(@placed)}>
      "Drag to turn your head. Tap a ring to note a landmark."
    </p>
  }
}

fn words_for(figure: Figure, is_noted: Bool) -> Text {
  if is_noted { return figure.landmark.name }
  "{figure.landmark.kind.label}, {distance_in_words(figure.distance, preferences.units)} away"
}

view Marker(sight: Sight, name: Area?) {
  live is_noted = notebook.current.has(sight.plot())
  live words = words_for(sight.figure, @is_noted)

  live offset = name.map(it => pixel(it.left, it.top) - sight.ring) else pixel(0.0, 0.0)

  <button
    class="marker plain"
    class.noted={@is_noted}
    aria-label={@words}
    style.translate="{sight.ring.x}px {sight.ring.y}px"
    on.click={pointer.click_marker(sight, event)}
  >
    <span
      class.left-out={name is none}
      style.--x="{@offset.x}px"
      style.--y="{@offset.y}px"
      on.mount={measure(element, sight.plot())}
    >
      {@words}
    </span>
  </button>
}
