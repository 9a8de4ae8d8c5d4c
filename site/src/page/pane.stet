// The carriage window: a canvas that's painted afresh for each frame.
import browser
import ../numbers { round }
import ../scene/camera { Pixel, pixel }
import ./painter { paint }
import ./ride

// A hidden tab gets no frames, and the train waits for it.
const longest_frame = 0.5

// More pixels than this cost more time than they add in sharpness.
const most_pixels = 3_000_000.0

pub view Pane() {
  <div class="pane">
    <canvas
      role="img"
      aria-label="The view from the window"
      on.mount={await animate(element)}
    ></canvas>
  </div>
}

fn animate(canvas: HTMLCanvasElement) {
  pen = canvas.get_context("2d") else return
  var last_frame = await Window.next_frame()
  loop {
    now = await Window.next_frame()
    seconds = min((now - last_frame) / 1000.0, longest_frame)
    last_frame = now
    screen = pixel(F64(canvas.client_width), F64(canvas.client_height))
    if screen.x < 50.0 or screen.y < 50.0 { continue }
    fit(canvas, pen, screen)
    paint(pen, ride.next_picture(seconds, screen).shapes, screen)
  }
}

fn fit(canvas: HTMLCanvasElement, pen: CanvasRenderingContext2D, screen: Pixel) {
  density = min(window.device_pixel_ratio, (most_pixels / (screen.x * screen.y)).sqrt())
  (width, height) = (round(screen.x * density), round(screen.y * density))
  if canvas.width != width { canvas.width = width }
  if canvas.height != height { canvas.height = height }
  pen.set_transform(F64(width) / screen.x, 0, 0, F64(height) / screen.y, 0, 0)
}
