// The plate that says what she's following. It has a place of its own, so it covers nothing.
import ./follower
import ./notebook

pub view Plate() {
  live is_in_view = notebook.in_view.any(sight => sight.plot() == follower.followed?.plot)

  <div class="plate-rail" aria-live="polite" tabindex="-1">
    if follower.followed is some(landmark) {
      <div class="plate">
        <p>
          <span>"Following {landmark.name}"</span>
          // A landmark comes and goes too often for this to be read aloud each time.
          <span aria-live="off">
            if not @is_in_view { " " <em>"hidden"</em> }
          </span>
        </p>
        <button class="small" on.click={follower.stop()}>"Stop"</button>
      </div>
    }
  </div>
}
