// A ring over each landmark that's in view, which gains the landmark's name once it's noted.
import ../scene/sights { Sight }
import ../words { distance_in_words }
import ./notebook

// A marker stays this many pixels below the top of the picture, however tall its landmark is.
const headroom = 76.0

var shows_hint = true

// Someone who only wants to gaze shouldn't have to tap anything to be rid of the hint.
task retire_hint {
  await sleep(25s)
  @shows_hint = false
}

pub view Markers() {
  <div class="markers" role="group" aria-label="Landmarks in view" tabindex="-1">
    for sight in notebook.in_view key sight.landmark.plot { <Marker sight={sight}/> }
  </div>
  if @shows_hint and notebook.current.entries.is_empty() {
    <p class="hint">"Drag to turn your head. Tap a ring to note a landmark."</p>
  }
}

view Marker(sight: Sight) {
  live is_noted = notebook.current.has(sight.landmark.plot)
  live description = "{sight.landmark.kind.label}, {distance_in_words(sight.distance)} away"

  <button
    class="marker plain"
    class.noted={@is_noted}
    aria-label={if not @is_noted { @description }}
    style.translate="{sight.top.x}px {max(sight.top.y, headroom)}px"
    on.click={notebook.note(sight)}
  >
    <span>
      if @is_noted { {sight.landmark.name} } else { {@description} }
    </span>
  </button>
}
