// Painted boards that face the train.
import ./color { Color, ink }
import ./sketch { Sketch }
import ./solids { Frame, panel }

// The sizes are in meters.
pub data Sign { text: Text, width: F64, height: F64, board: Color, letters: Color }

// Draws a sign whose bottom edge is centered on the frame's origin. Signs are lit at night.
pub fn draw_sign(edit sketch: Sketch, frame: Frame, sign: Sign) {
  rim = 0.07 * sign.height
  brightness = 1.0 - 0.2 * sketch.daylight.darkness
  (board, letters) = (ink(sign.board * brightness), ink(sign.letters * brightness))
  panel(edit sketch, frame, sign.width, sign.height, letters)
  panel(
    edit sketch,
    frame.moved(0.0, 0.0, rim),
    sign.width - 2.0 * rim,
    sign.height - 2.0 * rim,
    board,
  )

  (middle, size) = (frame.moved(0.0, 0.0, sign.height / 2.0), 0.6 * sign.height)
  a = sketch.camera.project(middle.at(-sign.width / 2.0, 0.0, 0.0)) else return
  b = sketch.camera.project(middle.at(sign.width / 2.0, 0.0, 0.0)) else return
  center = sketch.camera.project(middle.origin) else return
  below = sketch.camera.project(middle.at(0.0, 0.0, -size)) else return

  // The lettering runs to the right from whichever side it's read.
  across = (if a.x < b.x { b - a } else { a - b }) * (size / sign.width)
  room = 0.86 * sign.width / size
  sketch.add(:lettering(sign.text, a.mix(b, 0.5), across, below - center, room, letters))
}
