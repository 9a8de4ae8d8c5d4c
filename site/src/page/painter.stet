// Paints shapes on a 2D canvas.
import browser
import math { tau }
import ../numbers { length }
import ../scene/camera { Pixel }
import ../scene/color { Ink }
import ../scene/picture { Part }

type Pen = CanvasRenderingContext2D

// A facet spreads this many pixels past its outline.
const bleed = 0.55

// Lettering is set at this size, and then scaled to fit.
const font_size = 40.0

pub fn paint(pen: CanvasRenderingContext2D, parts: [Part], screen: Pixel) {
  pen.line_join = :round
  for part in parts {
    pen.begin_path()
    match part.shape {
      :facet(outline, ink) => {
        trace_with_bleed(pen, outline)
        fill(pen, ink)
      }
      :polygon(outline, ink) => {
        follow(pen, outline)
        fill(pen, ink)
      }
      :oval(center, radius, ink) => {
        pen.ellipse(center.x, center.y, radius.x, radius.y, 0, 0, tau)
        fill(pen, ink)
      }
      :surround(outline, ink) => paint_surround(pen, outline, ink, screen)
      :stroke(path, width, ink) => paint_stroke(pen, path, width, ink)
      :glow(center, radius, ink) => paint_glow(pen, center, radius, ink)
      :wash(from, to, inks) => paint_wash(pen, from, to, inks, screen)
      :lettering(text, center, across, down, room, ink) => {
        paint_lettering(
          pen,
          text,
          center,
          across * (1.0 / font_size),
          down * (1.0 / font_size),
          room,
          ink,
        )
      }
    }
  }
}

const hex_bytes: List<Text> = List.filled_by(256, byte => byte.hex(2))

pub fn css(ink: Ink) -> Text {
  (red, green, blue) = (ink >> 24, (ink >> 16) & 0xff, (ink >> 8) & 0xff)
  "#{hex_bytes[red]}{hex_bytes[green]}{hex_bytes[blue]}{hex_bytes[ink & 0xff]}"
}

fn fill(pen: Pen, ink: Ink) {
  pen.fill_style = css(ink)
  pen.fill()
}

fn follow(pen: Pen, path: [Pixel]) {
  for corner in path { pen.line_to(corner.x, corner.y) }
}

// Traces each edge a little outside where it is.
fn trace_with_bleed(pen: Pen, outline: [Pixel]) {
  for i, from in outline {
    to = outline[if i + 1 == outline.size { 0 } else { i + 1 }]
    scale = -bleed / (length(to.x - from.x, to.y - from.y) + 1e-9)
    x = (to.y - from.y) * scale
    y = (from.x - to.x) * scale
    pen.line_to(from.x + x, from.y + y)
    pen.line_to(to.x + x, to.y + y)
  }
}

fn paint_surround(pen: Pen, outline: [Pixel], ink: Ink, screen: Pixel) {
  follow(pen, outline)
  pen.rect(0, 0, screen.x, screen.y)
  pen.fill_style = css(ink)
  pen.fill(:evenodd)
}

fn paint_stroke(pen: Pen, path: [Pixel], width: F64, ink: Ink) {
  follow(pen, path)
  pen.line_width = width
  pen.stroke_style = css(ink)
  pen.stroke()
}

fn paint_glow(pen: Pen, center: Pixel, radius: Pixel, ink: Ink) {
  gradient = pen.create_radial_gradient(0, 0, 0, 0, 0, 1)
  clear = ink & 0xffffff00
  gradient.add_color_stop(0, css(ink))
  gradient.add_color_stop(0.4, css(clear | ((ink & 0xff) / 3)))
  gradient.add_color_stop(0.7, css(clear | ((ink & 0xff) / 12)))
  gradient.add_color_stop(1, css(clear))
  pen.save()
  pen.transform(radius.x, 0, 0, radius.y, center.x, center.y)
  pen.fill_style = gradient
  pen.fill_rect(-1, -1, 2, 2)
  pen.restore()
}

// The last ink goes on to the edge of the picture.
fn paint_wash(pen: Pen, from: F64, to: F64, inks: [Ink], screen: Pixel) {
  gradient = pen.create_linear_gradient(0, from, 0, to)
  for i, ink in inks {
    gradient.add_color_stop(F64(i) / F64(inks.size - 1), css(ink))
  }

  pen.fill_style = gradient
  pen.fill_rect(0, from, screen.x, if to < from { -from } else { screen.y - from })
}

fn paint_lettering(
  pen: Pen,
  text: Str,
  center: Pixel,
  across: Pixel,
  down: Pixel,
  room: F64,
  ink: Ink,
) {
  pen.save()
  pen.transform(across.x, across.y, down.x, down.y, center.x, center.y)
  pen.font = "bold {font_size}px 'Gill Sans', 'Trebuchet MS', sans-serif"
  pen.text_align = :center
  pen.text_baseline = :middle
  pen.fill_style = css(ink)
  pen.fill_text(text, 0, 2, max_width: room * font_size)
  pen.restore()
}
