// The carriage window: a canvas that's painted afresh for each frame.
import browser
import extra/gestures { Motion }
import ../gaze { Gaze }
import ../numbers { length, round }
import ../scene/camera { Pixel, pixel }
import ../scene/picture { Picture }
import ./controls { SitBack }
import ./follower
import ./head
import ./markers { Markers }
import ./message_slips { NoticeSlip }
import ./notebook
import ./painter { paint }
import ./preferences
import ./ride

// A hidden tab gets no frames, and the train waits for it.
const longest_frame = 0.5

// More pixels than this cost more time than they add in sharpness.
const most_pixels = 3_000_000.0

// A drag turns her head a little further than the finger goes, so one sweep takes it all the way.
const drag_gain = 1.3

// Fingers seldom leave the glass together, so the last may slip this many pixels after a pinch.
const pinch_slip = 16.0

// All that a picture depends on, but for the units. While both stay the same, the canvas is left
// alone.
data Subject { line: Int, hours: F64, gaze: Gaze, screen: Pixel }

var pointers = gestures.Pointers.new()
var slip_left = 0.0
var began_on_canvas = false
var was_tap = true
var drawn_size = pixel(0.0, 0.0)

// A drag or a pinch may start on anything in the window, so all that lies over the view is in here.
pub view Pane() {
  <div
    class="pane"
    on.mount={drop_stray_clicks(element)}
    on.wheel.prevent={head.magnify(gestures.wheel(event, always_zooms: true).scale)}
    on.pointerdown={if event.button == 0 { press(event) }}
    on.pointermove={if @pointers.move(event) is some(motion) { drag(motion, event) }}
    on.pointerup={lift(event)}
    on.pointercancel={@pointers.cancel(event)}
  >
    <canvas
      role="img"
      aria-label="The view from the {head.wanted.side.name} window"
      on.mount={await animate(element)}
    ></canvas>
    <Markers screen={@drawn_size}/>
    <div class="blink" key={head.wanted.side.name}></div>
    <h1>"The Window Seat"</h1>
    <SitBack/>
    <NoticeSlip/>
  </div>
}

fn press(event: PointerEvent) {
  @pointers.press(event)
  @slip_left = 0.0
  @began_on_canvas = browser.event_of(event.handle)?.target?.as<HTMLCanvasElement>() is not none
}

// A tap on a ring or a button is left to its own click.
fn lift(event: PointerEvent) {
  @was_tap = @pointers.lift(event)
  if @was_tap and @began_on_canvas { notebook.tap(pixel(event.x, event.y)) }
}

// The browser clicks a button after a short drag on it too. A key's click has no `detail`.
fn drop_stray_clicks(pane: HTMLElement) {
  pane.on_click(
    click => if click.detail > 0 and not @was_tap { click.stop_propagation() },
    capture: true,
  )
}

fn drag(motion: Motion, event: PointerEvent) {
  @slip_left = if motion.pointer_count > 1 {
    pinch_slip
  } else {
    @slip_left - length(motion.dx, motion.dy)
  }

  focal = head.gaze.indoors(pixel(event.width, event.height)).focal

  // While she's following, a pinch only zooms.
  if follower.followed is none or @slip_left < 0.0 {
    follower.look(-drag_gain * motion.dx / focal, motion.dy / focal)
  }

  head.magnify(motion.scale)
}

fn animate(canvas: HTMLCanvasElement) {
  pen = canvas.get_context("2d") else return
  var last_frame = await Window.next_frame()
  var painted: Subject? = none, painted_units = preferences.units
  loop {
    now = await Window.next_frame()
    seconds = min((now - last_frame) / 1000.0, longest_frame)
    last_frame = now
    screen = pixel(F64(canvas.client_width), F64(canvas.client_height))
    follower.pass_time(seconds)
    subject = Subject {
      line: ride.journey.number,
      hours: ride.journey.hours,
      gaze: head.gaze,
      screen,
    }

    is_fresh_look = painted != subject
    if not is_fresh_look and painted_units == preferences.units { continue }
    painted = subject
    painted_units = preferences.units
    picture = draw_frame(canvas, pen, screen)

    // Changing units only repaints the posts, and mustn't write anything in her diary.
    if is_fresh_look { notebook.observe(picture) }
  }
}

fn draw_frame(canvas: HTMLCanvasElement, pen: CanvasRenderingContext2D, screen: Pixel) -> Picture? {
  // With no room for the window there's nothing to see, but the train still calls at stations.
  if min(screen.x, screen.y) < 50.0 {
    pen.reset()
    return none
  }

  fit(canvas, pen, screen)
  began = Clock.monotonic()
  picture = ride.look_out(screen)
  paint(pen, picture.shapes, screen)
  ride.adjust_detail(Clock.monotonic() - began)
  @drawn_size = screen
  picture
}

fn fit(canvas: HTMLCanvasElement, pen: CanvasRenderingContext2D, screen: Pixel) {
  density = min(window.device_pixel_ratio, (most_pixels / (screen.x * screen.y)).sqrt())
  (width, height) = (round(screen.x * density), round(screen.y * density))
  if canvas.width != width { canvas.width = width }
  if canvas.height != height { canvas.height = height }
  pen.set_transform(F64(width) / screen.x, 0, 0, F64(height) / screen.y, 0, 0)
}
