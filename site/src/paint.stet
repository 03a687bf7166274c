// Draws on the round screen. Its background and its rim are in scope.css.
import browser
import math { tau }
import ./plane { Plane }
import ./shadow { Point }

// The canvas is this many pixels each way, and the style sheet scales it to fit.
pub const size = 1200.0

// The dots stay inside this radius, which leaves the rim for the columns' numbers.
pub const reach = 505.0
const rim = 566.0

const phosphor = "#9ff5d0"
const brass = "#e9b665"

pub fn to_canvas(dot: Point) -> Point {
  Point { x: size / 2.0 + reach * dot.x, y: size / 2.0 - reach * dot.y }
}

pub fn clear(pen: CanvasRenderingContext2D) { pen.clear_rect(0, 0, size, size) }

pub fn dots(pen: CanvasRenderingContext2D, all: [Point]) {
  radius = (110.0 / F64(all.size).sqrt()).clamp(2.2, 9.0)
  pen.fill_style = phosphor
  for dot in all {
    at = to_canvas(dot)
    disc(pen, at, 2.8 * radius, 0.07)
    disc(pen, at, radius, 0.9)
  }
}

// A station's small picture, on a canvas that's `width` pixels each way.
pub fn thumbnail(pen: CanvasRenderingContext2D, all: [Point], width: F64) {
  radius = (34.0 / F64(all.size).sqrt()).clamp(0.8, 3.5)
  pen.clear_rect(0, 0, width, width)
  pen.fill_style = phosphor
  for dot in all {
    disc(
      pen,
      Point { x: width * (0.5 + 0.44 * dot.x), y: width * (0.5 - 0.44 * dot.y) },
      radius,
      0.85,
    )
  }
}

// A spoke shows which way a column grows, and is longer the more of the picture it makes.
pub fn spokes(pen: CanvasRenderingContext2D, angle: Plane) {
  pen.font = "600 26px system-ui, sans-serif"
  pen.text_align = :center
  pen.text_baseline = :middle
  pen.stroke_style = brass
  pen.line_width = 2
  for column, x in angle.across {
    y = angle.up[column]
    length = x.hypot(y)
    if length < 0.1 { continue }
    presence = min((length - 0.1) * 2.5, 1.0)
    tip = to_canvas(Point { x, y })
    pen.global_alpha = 0.22 * presence
    pen.begin_path()
    pen.move_to(size / 2.0, size / 2.0)
    pen.line_to(tip.x, tip.y)
    pen.stroke()

    badge = to_canvas(Point { x: x / length * rim / reach, y: y / length * rim / reach })
    pen.fill_style = brass
    disc(pen, badge, 21.0, presence)
    pen.fill_style = "#17120b"
    pen.fill_text("{column + 1}", badge.x, badge.y + 1.0)
  }
}

fn disc(pen: CanvasRenderingContext2D, at: Point, radius: F64, opacity: F64) {
  pen.global_alpha = opacity
  pen.begin_path()
  pen.arc(at.x, at.y, radius, 0, tau)
  pen.fill()
}
