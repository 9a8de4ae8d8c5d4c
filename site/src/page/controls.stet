// The bar under the window, which says where the train is and has the passenger's controls.
import icons { Icon }
import ../day { time_in_words }
import ../gaze { Gaze }
import ../railway/distance_posts { last_post_number }
import ../words { next_stop_in_words, track_in_words }
import ./head
import ./passenger
import ./preferences
import ./ride { Pace }

pub view Progress() {
  live chain = ride.journey.chain()
  live underfoot =
    track_in_words(ride.journey.route.line.peg(@chain), ride.journey.route.line.peg(@chain + 1))
  live post_number = last_post_number(ride.journey.train.chain, preferences.units)
  live next_stop = next_stop_in_words(ride.journey, preferences.units)
  live time = time_in_words(ride.journey.hours)

  <div class="progress">
    <p class="milepost">
      <small>{preferences.units.heading()}</small> <strong>"{@post_number}"</strong>
    </p>
    <div>
      <p class="next-stop">{@next_stop}</p>
      <p class="underfoot muted">{@underfoot}</p>
      <p class="time muted">"{@time} · {head.wanted.side.name} window"</p>
    </div>
  </div>
}

pub view PaceControl() {
  <div class="segmented" role="group" aria-label="Speed of the day">
    <button
      aria-label="Pause"
      data-tip="Pause"
      aria-pressed={ride.is_paused}
      on.click={ride.toggle_pause()}
    >
      <Icon name={icons.pause}/>
    </button>
    for pace in Pace.all {
      <button
        data-tip={pace.label}
        aria-pressed={pace == ride.pace and not ride.is_paused}
        on.click={ride.set_pace(pace)}
      >
        "{pace.times}×"
      </button>
    }
  </div>
}

pub view SeatControls() {
  <button aria-label="Change sides" on.click={passenger.change_sides()}>
    <Icon name={icons.arrow_left_right}/><span class="wide-only">"Change sides"</span>
  </button>
}

// This shows only while she's looking anywhere but straight out.
pub view SitBack() {
  if head.wanted != (Gaze { side: head.wanted.side }) {
    <button class="sit-back" on.click={passenger.sit_back()}>
      <Icon name={icons.armchair}/>"Sit back"
    </button>
  }
}
