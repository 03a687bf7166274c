// Draws on the round screen. Its background and its rim are in scope.css.
import browser
import math { tau }
import ./grouping { Grouping }
import ./plane { Plane }
import ./point { Point }
import ./rim
import ./vector { Vector }

// The canvas is this many pixels each way, and the style sheet scales it to fit.
pub const size = 1200.0

// The picture's radius of 1 is this much of the canvas's width, which leaves room for the rim.
const reach = 0.42
const rim_radius = 1.12

const brass = "#e9b665"
const phosphor: Vector = [159.0, 245.0, 208.0]

const group_colors: List<Vector> = [
  [255.0, 200.0, 87.0], [96.0, 200.0, 255.0], [255.0, 122.0, 150.0], [140.0, 235.0, 120.0],
  [196.0, 150.0, 255.0], [250.0, 250.0, 240.0], [255.0, 140.0, 66.0], [45.0, 212.0, 191.0],
]

pub fn clear(pen: CanvasRenderingContext2D) { pen.clear_rect(0, 0, size, size) }

// With no colors, every dot is the screen's own green.
pub data Inks { colors: List<Text> = [], of_dot: List<Int> = [] }

pub fn inks_for(grouping: Grouping, strength: F64) -> Inks {
  Inks {
    colors: List.filled_by(grouping.groups.size, group => group_color(group, strength)),
    of_dot: grouping.of_dot,
  }
}

pub fn swatch(group: Int) -> Vector { group_colors[group] }

// A group's color, which fades to the screen's green as `strength` falls to 0.
fn group_color(group: Int, strength: F64) -> Text {
  channels = vector.mix(group_colors[group], strength, phosphor, 1.0 - strength)
  "rgb({channels.map(channel => channel.to_fixed(0)).join(" ")})"
}

pub fn dots(pen: CanvasRenderingContext2D, all: [Point], inks: Inks) {
  radius = (110.0 / F64(all.size).sqrt()).clamp(2.2, 10.0)

  // Thousands of dots glow enough by themselves.
  if all.size < 2000 { scatter(pen, all, inks, size, 2.8 * radius, 0.07) }
  scatter(pen, all, inks, size, radius, 0.9)
}

// A ring round the dot whose row is shown.
pub fn halo(pen: CanvasRenderingContext2D, dot: Point) {
  at = on_canvas(dot, size)
  pen.global_alpha = 1.0
  pen.stroke_style = "white"
  pen.line_width = 3
  pen.begin_path()
  pen.arc(at.x, at.y, 19, 0, tau)
  pen.stroke()
}

// A station's small picture, on a canvas that's `width` pixels each way.
pub fn thumbnail(pen: CanvasRenderingContext2D, all: [Point], inks: Inks, width: F64) {
  pen.clear_rect(0, 0, width, width)
  scatter(pen, all, inks, width, (34.0 / F64(all.size).sqrt()).clamp(0.8, 3.5), 0.85)
}

// Each column's number sits on the rim, in the direction that the column grows.
pub fn bearings(pen: CanvasRenderingContext2D, angle: Plane) {
  pen.font = "600 26px system-ui, sans-serif"
  pen.text_align = :center
  pen.text_baseline = :middle
  for mark in rim.marks(angle) {
    at = on_canvas(
      Point { x: rim_radius * mark.bearing.cos(), y: rim_radius * mark.bearing.sin() },
      size,
    )
    pen.global_alpha = mark.presence
    pen.fill_style = brass
    disc(pen, at, 21.0)
    pen.fill_style = "#17120b"
    pen.fill_text("{mark.column + 1}", at.x, at.y + 1.0)
  }
}

fn scatter(
  pen: CanvasRenderingContext2D,
  all: [Point],
  inks: Inks,
  width: F64,
  radius: F64,
  opacity: F64,
) {
  // There's one disc for each dot, in its place, and no other.
  claim disc.calls.size == all.size
  claim before disc(_, at, _) {
    disc.calls.size < all.size and identical(at, on_canvas(all[disc.calls.size], width))
  }

  pen.global_alpha = opacity
  pen.fill_style = group_color(0, 0.0)
  for index, dot in all {
    invariant disc.calls.size == index

    if not inks.colors.is_empty() { pen.fill_style = inks.colors[inks.of_dot[index]] }
    disc(pen, on_canvas(dot, width), radius)
  }
}

// The spot that's drawn so far across the canvas and down it, from 0 to 1.
pub fn in_picture(across: F64, down: F64) -> Point {
  Point { x: (across - 0.5) / reach, y: (0.5 - down) / reach }
}

fn on_canvas(dot: Point, width: F64) -> Point {
  Point { x: width * (0.5 + reach * dot.x), y: width * (0.5 - reach * dot.y) }
}

fn disc(pen: CanvasRenderingContext2D, at: Point, radius: F64) {
  pen.begin_path()
  pen.arc(at.x, at.y, radius, 0, tau)
  pen.fill()
}
