// What the Seek button does: it hunts, flies to what it found, saves that, and hunts again.
import worker
import ./find { Find }
import ./hunt
import ./plane { Plane }
import ./signal
import ./stations
import ./tuner

const most_stations_a_press = 4

// Each hunt takes at least this long, so that there's time to look at the last station.
const pause = 1200ms

pub type Report =
  | idle
  | hunting(to_beat: Int)
  | saved(count: Int)
  | none_better(Int)
  | none_new
  | note(Text)

// This seeds each hunt. So pressing again tries new angles, and yet the same presses on the same
// measurements find the same stations.
var hunts = 0

pub var report = Report.idle
pub live is_seeking = seek.running

pub fn toggle() {
  if @is_seeking { tuner.halt() } else { seek() }
}

// Every station of one press has to beat the view that was showing at the press.
action seek() {
  skip if running

  start = copy tuner.angle
  tuner.leave_station()
  @report = :hunting(tuner.strength)
  tuner.sweep()
  (cloud, by_ratio) = (copy tuner.cloud.value, copy tuner.by_ratio)

  // Where the browser has no worker to give, the page does the work itself.
  chance = await worker.run(() => hunt.reach_of_chance(cloud)) else hunt.reach_of_chance(cloud)
  for count in 1..=most_stations_a_press {
    peaks = await next_peaks(start)

    // Only the one that's saved gets an id and a name.
    candidates = peaks.map(plane => Find {
      id: 0,
      name: "",
      plane,
      start: copy start,
      by_ratio: copy by_ratio,
    })

    best = candidates.first_where(each => stations.band.judge(each, :seek) == :saved) else {
      if count == 1 { give_up(candidates, start) }
      return
    }

    // After its first find, a press goes on only for those that are well worth having.
    could_be_chance = signal.score(cloud, best.plane) <= chance
    if count > 1
        and (could_be_chance
          or not hunt.is_fresh(cloud, best.plane, stations.band.landmarks(by_ratio))) {
      return
    }

    tuner.fly_to(best.plane)
    await until tuner.is_still
    find = Find {
      ..copy best,
      id: Random.below(1 << 50),
      name: stations.band.free_name(),
      could_be_chance,
    }

    // Another tab may have saved it during the flight.
    if stations.offer(find) != :saved {
      if count == 1 { @report = :none_new }
      return
    }

    @report = :saved(count)
  }
}

// Anything that a person does to the view ends a search, and makes its report stale.
pub fn stop() {
  seek.stop()
  @report = :idle
}

// Lends the line under the buttons to other news, unless a search is using it.
pub fn note(words: Text) {
  if not @is_seeking { @report = :note(words) }
}

fn next_peaks(start: Plane) -> List<Plane> {
  @hunts += 1
  began = Clock.monotonic()
  (cloud, avoided, seed) = (copy tuner.cloud.value, stations.band.landmarks(tuner.by_ratio), @hunts)
  peaks = await worker.run(() => hunt.peaks(cloud, start, avoided, seed))
    else hunt.peaks(cloud, start, avoided, seed)
  await sleep(pause - min(Clock.monotonic() - began, pause))
  peaks
}

fn give_up(candidates: [Find], start: Plane) {
  are_all_saved = not candidates.is_empty()
    and candidates.all(each => stations.band.judge(each, :seek) == :already_saved)
  @report = if are_all_saved {
    :none_new
  } else {
    :none_better(signal.score(tuner.cloud.value, start))
  }

  tuner.fly_to(start)
}
