// The passenger's guide, which explains the page and lets her change to another line.
import icons { Icon }
import widgets/dialog
import widgets/shortcuts
import ../land/country { LineNumber }
import ../units { Units }
import ./keys
import ./notebook
import ./preferences
import ./ride

pub view GuideButton() {
  var is_open = false

  <button
    class="icon"
    aria-label="Guide and other lines"
    data-tip="Guide and other lines"
    on.click={@is_open = true}
  >
    <Icon name={icons.signpost}/>
  </button>
  if @is_open { <Guide on.close={@is_open = false}/> }
}

view Guide(on.close) {
  <dialog.Dialog class="guide" aria-label="Passenger’s guide" on.close={on.close()}>
    <header class="row">
      <h2>"Passenger’s guide"</h2>
      <button class="ghost icon end" aria-label="Close the guide" on.click={on.close()}>
        <Icon name={icons.x}/>
      </button>
    </header>
    <p>
      "This line never ends. It’s surveyed as you go, and it’s never steeper than 1 in 40, so it "
      "has to cut, bridge or tunnel through whatever it can’t go round."
    </p>
    <p>
      "Drag to turn your head, and keep going to lean out. Scroll or pinch to look closer. Tap a "
      "landmark to note it, and your diary will record where you see it again."
    </p>
    <p>
      "The diary also says where each landmark is now. Press Follow there, or F, and your head will "
      "keep to it, even while it’s hidden, until you press Stop or look away."
    </p>
    <ChooseUnits/>
    <ChangeTrains on.board={on.close()}/>
    <details><summary>"Keys"</summary><shortcuts.Sheet commands={keys.commands}/></details>
  </dialog.Dialog>
}

view ChooseUnits() {
  <div class="units">
    <div class="segmented" role="group" aria-label="Units">
      for choice in Units.all {
        <button aria-pressed={choice == preferences.units} on.click={preferences.choose(choice)}>
          {choice.label}
        </button>
      }
    </div>
    <small class="muted">"Distances and heights are given in these, on every line."</small>
  </div>
}

view ChangeTrains(on.board) {
  var chosen: LineNumber? = ride.journey.number

  fn board(line: LineNumber) {
    if line != ride.journey.number {
      ride.change_to(line)
      notebook.clear_view()
    }

    on.board()
  }

  // Counting on from this line means that it's never the one that's drawn.
  fn board_any() { board((ride.journey.number + Random.below(9998)) % 9999 + 1) }

  <form on.submit={if @chosen is some(line) { board(line) }}>
    <label>
      "Line number"
      <input inputmode="numeric" value={edit @chosen}/>
      <small>
        "You’re on line {ride.journey.number}. Each line has its own country, "
        "and keeps your place and your diary."
      </small>
    </label>
    <footer>
      <button type="button" on.click={board_any()}>"Surprise me"</button>
      <button class="primary" disabled={@chosen is none}>"Change trains"</button>
    </footer>
  </form>
}
