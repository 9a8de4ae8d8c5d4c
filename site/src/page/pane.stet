// The carriage window: a canvas that's painted afresh for each frame.
import browser
import ../gaze { Gaze }
import ../numbers { round }
import ../rings
import ../scene/camera { Pixel, pixel }
import ../scene/picture { Picture }
import ../units { Units }
import ./controls { SitBack }
import ./follower
import ./head
import ./markers { Markers }
import ./message_slips { NoticeSlip }
import ./notebook
import ./painter { paint }
import ./pointer
import ./preferences
import ./ride

// A hidden tab gets no frames, and the train waits for it.
const longest_frame = 0.5

// More pixels than this cost more time than they add in sharpness.
const most_pixels = 3_000_000.0

// What she's looking at. Only a new look can write anything in her diary.
data Look { line: Int, hours: F64, gaze: Gaze, screen: Pixel }

// All that a picture depends on. While it stays the same, the canvas is left alone.
data Subject { look: Look, units: Units }

var drawn_size = pixel(0.0, 0.0)

// A drag or a pinch may start on anything in the window, so all that lies over the view is in here.
pub view Pane() {
  <div
    class="pane"
    style.--ring-radius="{rings.ring_radius}px"
    style.--ring-lift="{rings.ring_lift}px"
    style.--marker-above="{rings.marker_above}px"
    style.--marker-beside="{rings.marker_beside}px"
    style.--top-margin="{rings.top_margin}px"
    on.mount={pointer.drop_stray_clicks(element)}
    on.wheel.prevent={pointer.scroll(event)}
    on.pointerdown={pointer.press(event)}
    on.pointermove={pointer.move(event)}
    on.pointerup={pointer.lift(event)}
    on.pointercancel={pointer.cancel(event)}
  >
    <canvas
      role="img"
      aria-label="The view from the {head.wanted.side.name} window"
      on.mount={await animate(element)}
    ></canvas>
    <Markers screen={@drawn_size}/>
    <div class="blink" key={head.wanted.side.name}></div>
    <h1>"The Window Seat"</h1>
    <SitBack/>
    <NoticeSlip/>
  </div>
}

fn animate(canvas: HTMLCanvasElement) {
  pen = canvas.get_context("2d") else return
  var last_frame = await Window.next_frame()
  var painted: Subject? = none
  loop {
    now = await Window.next_frame()
    seconds = min((now - last_frame) / 1000.0, longest_frame)
    last_frame = now
    screen = pixel(F64(canvas.client_width), F64(canvas.client_height))
    leg = ride.pass_time(seconds)
    follower.keep_up(leg)
    head.move(seconds)
    look = Look { line: ride.journey.number, hours: ride.journey.hours, gaze: head.gaze, screen }
    subject = Subject { look, units: preferences.units }
    if subject == painted { continue }
    picture = draw_frame(canvas, pen, screen)
    if look != painted?.look { notebook.observe(picture) }
    painted = subject
  }
}

fn draw_frame(canvas: HTMLCanvasElement, pen: CanvasRenderingContext2D, screen: Pixel) -> Picture? {
  // With no room for the window there's nothing to see, but the train still calls at stations.
  if min(screen.x, screen.y) < 50.0 {
    pen.reset()
    return none
  }

  fit(canvas, pen, screen)
  began = Clock.monotonic()
  picture = ride.compose_picture(screen)
  paint(pen, picture.parts, screen)
  ride.adjust_detail(Clock.monotonic() - began)
  @drawn_size = screen
  picture
}

fn fit(canvas: HTMLCanvasElement, pen: CanvasRenderingContext2D, screen: Pixel) {
  density = min(window.device_pixel_ratio, (most_pixels / (screen.x * screen.y)).sqrt())
  (width, height) = (round(screen.x * density), round(screen.y * density))
  if canvas.width != width { canvas.width = width }
  if canvas.height != height { canvas.height = height }
  pen.set_transform(F64(width) / screen.x, 0, 0, F64(height) / screen.y, 0, 0)
}
