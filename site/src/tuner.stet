// The table that's open, its switches, the angle that it's seen from, and how that angle is moving.
import math
import random
import ./cloud { Cloud }
import ./clouds { Clouds }
import ./dataset { Dataset }
import ./find { Find }
import ./kinship { Kinship }
import ./plane { Axis, Plane }
import ./point { Point }
import ./ratio { Switches }
import ./seeker
import ./shadow
import ./signal
import ./stations
import ./switches
import ./tables

const glide_seconds = 0.7

// A hand is followed closely, and a flight takes its time so that the eye can follow it.
type Motion = still | drifting | sweeping | following(Plane) | flying(Plane)

pub var table = dataset.read(tables.source)
pub var by_ratio = switches.kept_for(@table)

// The dials whose switches went off at the last edit, since they can no longer be by ratio.
pub var switched_off: Switches = []

// The logarithms aren't worked out until this is first read.
pub live clouds = Clouds(@table)
pub live cloud = if @by_ratio.is_empty() { Frozen.of(@table.cloud) } else { @clouds.by(@by_ratio) }

pub var angle = static_in(@cloud.value, 0)
var motion = first_motion()

// The id of the station that the picture had come to, before it was changed by hand.
pub var taken_from: Int? = none

// Where the dots were when a switch was last flipped, and how far they've come, from 0 to 1.
var flipped_at: List<Point> = []
var glided = 1.0

pub live dots = if @glided < 1.0 {
  shadow.on_the_way(@flipped_at, shadow.picture(@cloud.value, @angle), @glided)
} else {
  shadow.picture(@cloud.value, @angle)
}

pub live strength = signal.score(@cloud.value, @angle)
pub live is_still = @motion is :still
pub live is_drifting = @motion is :drifting

// A dial has to stay under the hand that moves it, so the dials run a little ahead of the picture.
pub live dialed = if @motion is :following(goal) { goal } else { @angle }

// An edited table, or the same measurements in other units, is seen from the same angle.
pub fn load(next: Dataset, kin: Kinship?, wanted: Switches) {
  require next.can_be_tuned()

  (former_cloud, former_switches) = (copy @cloud, copy @by_ratio)
  @table = next
  @by_ratio = wanted.filter(dial => next.can_be_by_ratio(dial))
  @switched_off = wanted.filter(dial => not next.can_be_by_ratio(dial))
  @glided = 1.0
  leave_station()
  switches.keep(stations.fingerprint, @by_ratio)
  edited = kin else {
    @angle = static_in(@cloud.value, 0)
    take_over(first_motion())
    return
  }

  // An offset is no change of unit in a column that's by ratio.
  if edited.is_near and @by_ratio == former_switches and @cloud.value.is_near(former_cloud.value) {
    return
  }

  // A search or a flight was for the old picture.
  @angle = edited.carry(@angle) else panic("the angle is a true plane")
  take_over(if @is_drifting { :drifting } else { :still })
}

pub fn set_dial(axis: Axis, column: Int, degrees: Int) {
  take_in_hand()
  take_over(:following(@dialed.with_dial(axis, column, F64(degrees))))
}

pub fn set_switch(dial: Int, is_on: Bool) {
  others = @by_ratio.filter(other => other != dial)
  set_switches(if is_on { (others + [dial]).sorted() } else { others })
}

// It ends a search, and any other turn carries on.
pub fn set_switches(next: Switches) {
  if next == @by_ratio { return }
  take_in_hand()
  take_over(if seeker.is_seeking { :still } else { @motion })
  @flipped_at = @dots
  @glided = if wants_stillness() { 1.0 } else { 0.0 }
  (@by_ratio, @switched_off) = (next, [])
  switches.keep(stations.fingerprint, next)
}

pub fn tune_to(goal: Plane, its_switches: Switches) {
  set_switches(its_switches)
  leave_station()
  take_over(:flying(goal))
}

pub fn scramble() {
  leave_station()
  take_over(:flying(static_in(@cloud.value, Random.below(1_000_000))))
}

pub fn toggle_drift() {
  take_in_hand()
  take_over(if @is_drifting { :still } else { :drifting })
}

pub fn halt() { take_over(:still) }

// Stops a flip's glide too, so that the dots are just where the angle and the switches put them.
pub fn freeze() {
  halt()
  @glided = 1.0
}

pub fn hold_at(next: Plane) {
  take_in_hand()
  halt()
  @angle = next
}

pub fn is_tuned_to(find: Find) -> Bool { @angle == find.plane and @by_ratio == find.by_ratio }

pub fn leave_station() { @taken_from = none }

// This comes before each change by hand. A picture that has just set off is no longer at a station.
fn take_in_hand() {
  if @taken_from is none and (@is_still or @motion == :flying(@angle)) {
    @taken_from = stations.band.stations.first_where(station => is_tuned_to(station.find))?.find.id
  }
}

// These two are for Seek, so unlike a person's moves they leave it running.
pub fn fly_to(goal: Plane) { @motion = :flying(goal) }

pub fn sweep() {
  @motion = if wants_stillness() { :still } else { :sweeping }
}

fn take_over(next: Motion) {
  seeker.stop()
  @motion = next
}

task turn {
  run while @motion is not :still or @glided < 1.0

  var last_frame = await Window.next_frame()
  loop {
    now = await Window.next_frame()

    // A hidden tab gets no frames, so a long gap counts as a short one.
    advance(min(now - last_frame, 100.0) / 1000.0)
    last_frame = now
  }
}

fn advance(seconds: F64) {
  @glided = min(@glided + seconds / glide_seconds, 1.0)
  match @motion {
    :still => {}
    :drifting => @angle = @angle.drifted(seconds)
    :sweeping => @angle = @angle.drifted(9.0 * seconds)
    :flying(goal) if wants_stillness() => approach(goal, math.tau)
    :following(goal) => approach(goal, seconds * min(14.0 * @angle.distance_to(goal) + 0.1, 9.0))
    :flying(goal) => approach(goal, seconds * min(2.6 * @angle.distance_to(goal) + 0.12, 2.2))
  }
}

fn approach(goal: Plane, step: F64) {
  @angle = @angle.toward(goal, step)
  if @angle == goal { @motion = :still }
}

fn first_motion() -> Motion {
  if wants_stillness() { :still } else { :drifting }
}

fn wants_stillness() -> Bool { Window.matches_media("(prefers-reduced-motion: reduce)") }

// The least clear of a few random views.
fn static_in(cloud: Cloud, seed: Int) -> Plane {
  var rng = random.new(seed)
  views = List.filled_by(6, _ => plane.at_random(cloud.dimensions(), edit rng))
  views.min_by(view => signal.score(cloud, view)) else panic("there are six views")
}
