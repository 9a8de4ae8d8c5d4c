// Hears the mouse and the fingers in the window. A drag, a pinch or the wheel moves her head, and a
// tap notes the landmark that scene/taps.stet says it's meant for.
import browser
import extra/gestures { Motion, Pointers }
import ../numbers { length }
import ../scene/camera { pixel }
import ../scene/sights { Sight }
import ../scene/taps { Tap }
import ./follower
import ./head
import ./notebook
import ./passenger

// A drag turns her head a little further than the finger goes, so one sweep takes it all the way.
const drag_gain = 1.3

// Fingers seldom leave the glass together, so the last may slip this many pixels after a pinch.
const pinch_slip = 16.0

// The gesture that's under way, or else the last one.
type Gesture {
  pointers: Pointers = Pointers.new(),
  began_on_canvas: Bool = false,
  slip_left: F64 = 0.0,
  ended_as_tap: Bool = true,
}

fn Gesture.press(edit self, event: PointerEvent, is_on_canvas: Bool) {
  @pointers.press(event)
  @began_on_canvas = is_on_canvas
  @slip_left = 0.0
}

fn Gesture.move(edit self, event: PointerEvent) -> Motion? {
  motion = try @pointers.move(event)
  is_by_several = motion.pointer_count > 1
  @slip_left = if is_by_several { pinch_slip } else { @slip_left - length(motion.dx, motion.dy) }
  motion
}

fn Gesture.is_pinch(self) -> Bool { @slip_left >= 0.0 }

// Returns whether it was a tap on the canvas. A tap on a marker or a button is left to its click.
fn Gesture.lift(edit self, event: PointerEvent) -> Bool {
  @ended_as_tap = @pointers.lift(event)
  @ended_as_tap and @began_on_canvas
}

var gesture = Gesture {}

pub fn press(event: PointerEvent) {
  if event.button != 0 { return }
  is_on_canvas = browser.event_of(event.handle)?.target?.as<HTMLCanvasElement>() is not none
  @gesture.press(event, is_on_canvas)
}

pub fn move(event: PointerEvent) {
  motion = @gesture.move(event) else return
  focal = head.gaze.indoors(pixel(event.width, event.height)).focal

  // While she's following, a pinch only zooms.
  if follower.followed is none or not @gesture.is_pinch() {
    passenger.look(-drag_gain * motion.dx / focal, motion.dy / focal)
  }

  passenger.magnify(motion.scale)
}

pub fn scroll(event: PointerEvent) {
  passenger.magnify(gestures.wheel(event, always_zooms: true).scale)
}

pub fn cancel(event: PointerEvent) { @gesture.pointers.cancel(event) }

pub fn lift(event: PointerEvent) {
  if @gesture.lift(event) { note(:on_canvas(pixel(event.x, event.y))) }
}

// The browser clicks a button after a short drag on it too. A key's click has no `detail`.
pub fn drop_stray_clicks(pane: HTMLElement) {
  pane.on_click(
    click => if click.detail > 0 and not @gesture.ended_as_tap { click.stop_propagation() },
    capture: true,
  )
}

pub fn click_marker(sight: Sight, click: PointerEvent) {
  if click.click_count == 0 {
    note(:by_key(sight))
  } else if click.target_is_self {
    note(:on_marker(sight, pixel(click.client_x, click.client_y)))
  } else {
    note(:on_name(sight))
  }
}

fn note(tap: Tap) {
  if notebook.last_picture is some(picture) and tap.meant_for(picture) is some(figure) {
    notebook.note(figure)
  }
}
