// The messages. They have places of their own, where there's never a ring, a name or a control.
import icons { Icon }
import page
import ../messages { CrossedOut, Kind, Notices, Offers }

const tick = 100ms

var notices = Notices()
var offers = Offers()

pub fn tell(text: Str, kind: Kind) { @notices.post(text, kind) }

pub fn offer_undo(text: Str, crossed_out: CrossedOut) { @offers.add(text, crossed_out) }

task count_down {
  run while @notices.showing() is not none or not @offers.open.is_empty()

  loop {
    await sleep(tick)
    if not is_held(".notice") { @notices.pass(tick) }
    if not is_held(".offers") { @offers.pass(tick) }
  }
}

// A message waits while the guide is over it, or she has the pointer or the keyboard's focus on it.
// On a touch screen, whatever was tapped last seems to have the pointer.
fn is_held(place: Str) -> Bool {
  page.exists("dialog, {place} button:focus-visible")
    or (Window.matches_media("(hover: hover)") and page.exists("{place} .toast:hover"))
}

task reach_undo {
  loop {
    await Window.wait_for_key("F8")
    Window.focus_match(".offers .undo", 0)
  }
}

pub view NoticeSlip() {
  <div class="notice" role="status" tabindex="-1">
    if @notices.showing() is some(notice) {
      <div class="toast" class.good-news={notice.kind == :arrival} key={notice.text}>
        <span>{notice.text}</span>
        <Dismiss on.click={@notices.dismiss(notice.text)}/>
      </div>
    }
  </div>
}

pub view OfferSlips(on.undo: List<CrossedOut>) {
  <div class="offers" aria-live="polite" tabindex="-1">
    for text in @offers.open.keys().reversed() {
      <div class="toast">
        <span>{text}</span>
        <button class="undo small" on.click={on.undo(@offers.close(text))}>"Undo"</button>
        <Dismiss on.click={_ = @offers.close(text)}/>
      </div>
    }
  </div>
}

view Dismiss(...button) {
  <button class="ghost icon small" aria-label="Dismiss" ...><Icon name={icons.x}/></button>
}
