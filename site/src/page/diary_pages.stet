// The diary, which lies open beside the window while the train goes on.
import icons { Icon }
import ../bearing { Bearing }
import ../diary/diary { Entry }
import ../diary/wording { caption, remarks, where_now }
import ../land/country { Country }
import ../land/landmarks { Landmark, landmark_in }
import ../railway/route { chain_meters }
import ../scene/figures { farthest_drawn }
import ./follower
import ./notebook
import ./preferences
import ./ride
import ./survey_map { SurveyMap }

pub view DiaryButton() {
  <button
    class="primary"
    id="diary-button"
    aria-label="Diary"
    aria-expanded={notebook.is_open}
    on.click={notebook.toggle()}
  >
    <Icon name={icons.notebook_pen}/>
    <span class="wide-only">"Diary"</span>
    if not notebook.current.entries.is_empty() {
      <span class="count">"{notebook.current.entries.size}"</span>
    }
  </button>
}

pub view DiaryPages() {
  live land = ride.journey.route.country

  fn close() {
    notebook.toggle()
    Window.focus("diary-button")
  }

  <aside class="diary light" aria-label="Travel diary" tabindex="-1">
    <header>
      <h2>"Travel diary"</h2>
      <button class="ghost icon" aria-label="Close the diary" on.click={close()}>
        <Icon name={icons.x}/>
      </button>
    </header>
    <SurveyMap/>
    if notebook.current.entries.is_empty() {
      <p class="blank">
        "Nothing yet. Tap a far church, and watch for it: "
        "it may be a station further down the line."
      </p>
    }
    for i, entry in notebook.current.newest_first() {
      <EntryPage number={notebook.current.entries.size - i} entry={entry} land={@land}/>
    }
  </aside>
}

view EntryPage(number: Int, entry: Entry, land: Country) {
  live found = landmark_in(land, entry.plot)

  landmark = @found else return

  <article id="entry-{entry.plot.column}-{entry.plot.row}">
    <span class="pin-number">"{number}"</span>
    <h3>{landmark.name}</h3>
    <button
      class="ghost icon small"
      aria-label="Cross out {landmark.name}"
      data-tip="Cross out"
      on.click={notebook.cross_out(entry.plot, landmark.name)}
    >
      <Icon name={icons.eraser}/>
    </button>
    <p class="caption">{caption(land, landmark, entry, preferences.units)}</p>
    <WhereNow landmark={landmark}/>
    <ol>
      for i, remark in remarks(entry, preferences.units) key i {
        <li class.arrival={remark.is_arrival}>
          <b>"{remark.place(preferences.units)} "</b><span>{remark.text}</span>
        </li>
      }
    </ol>
  </article>
}

// A diary may have hundreds of entries, so only those that could be in sight go frame by frame.
view WhereNow(landmark: Landmark) {
  live rough = Bearing(ride.rough_vantage, landmark)
  live is_near = @rough.distance < farthest_drawn(landmark.kind) + 2.0 * chain_meters
  live bearing = if @is_near { Bearing(ride.vantage, landmark) } else { @rough }
  live words = where_now(@bearing, preferences.units)
  live can_follow = not @bearing.is_left_behind

  <div class="where">
    <p class="now">{@words}</p>
    if @can_follow {
      <button
        class="small"
        aria-label="Follow {landmark.name}"
        aria-current={follower.followed?.plot == landmark.plot}
        on.click={follower.follow(landmark)}
      >
        "Follow"
      </button>
    }
  </div>
}
