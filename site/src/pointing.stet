// What a mouse or a finger does on the screen. It points out a dot, or drags the object round.
// The arrow keys point out dots too.
import math
import extra/gestures
import ./grip { Grip }
import ./paint
import ./point { Point }
import ./tuner

// How near the pointer has to be to a dot, where the picture's radius is 1.
const near = 0.09

// With Shift, an arrow key passes this many dots.
const stride = 20

var pointers = gestures.Pointers.new()
var held: Grip? = none
var hovered: Int? = none
var pinned: Int? = none

// The position of the dot whose row is shown.
pub live chosen = if @hovered is none { @pinned } else { @hovered }

pub fn press(event: PointerEvent) {
  @pointers.press(event)
  @held = none
}

pub fn move(event: PointerEvent) {
  if @pointers.move(event) is some(motion) {
    drag(spot_of(event), motion.dx / event.width, -motion.dy / event.width)
  } else if @pointers.count() == 0 {
    @hovered = dot_at(spot_of(event))
  }
}

// A tap pins a dot, so that it can be followed as the object turns.
pub fn lift(event: PointerEvent) {
  if @pointers.lift(event) { @pinned = dot_at(spot_of(event)) }
  @held = none
}

pub fn cancel(event: PointerEvent) {
  @pointers.cancel(event)
  @held = none
}

pub fn press_key(event: KeyEvent) {
  if event.ctrl or event.alt or event.meta { return }
  steps = if event.shift { stride } else { 1 }
  @pinned = match event.key {
    "ArrowRight" => point.step_among(tuner.dots, @chosen, steps, dot => dot.x)
    "ArrowLeft" => point.step_among(tuner.dots, @chosen, -steps, dot => dot.x)
    "ArrowUp" => point.step_among(tuner.dots, @chosen, steps, dot => dot.y)
    "ArrowDown" => point.step_among(tuner.dots, @chosen, -steps, dot => dot.y)
    "Escape" => none
    else => return
  }

  @hovered = none
  event.prevent_default()
}

pub fn leave() { @hovered = none }

// For a new table. `moved` gives a dot's place in it, if it has one.
pub fn follow(moved: fn(Int) -> Int?) {
  @held = none
  if @hovered is some(dot) { @hovered = moved(dot) }
  if @pinned is some(dot) { @pinned = moved(dot) }
}

// The distances are in widths of the screen. A drag right across it is half a turn.
fn drag(spot: Point, right: F64, up: F64) {
  // A key or another finger may have turned the object since it was gripped.
  if @held?.plane != tuner.angle { @held = grip_near(spot) }
  rolled = @held?.rolled(math.pi * right, math.pi * up) else return
  tuner.hold_at(rolled.plane)
  @held = rolled
  @hovered = none
}

fn grip_near(spot: Point) -> Grip? {
  grip.on(tuner.cloud.points[try point.nearest(tuner.dots, spot)], tuner.angle)
}

fn dot_at(spot: Point) -> Int? {
  dot = try point.nearest(tuner.dots, spot)
  if tuner.dots[dot].distance_to(spot) <= near { dot } else { none }
}

fn spot_of(event: PointerEvent) -> Point {
  paint.in_picture(event.x / event.width, event.y / event.height)
}
