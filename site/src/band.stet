// The stations that have been saved for one cloud. Whatever a search proposes, and whatever was in
// the browser's storage, it gets onto the band only through `admit`.
import json { Json }
import ./cloud { Cloud }
import ./clouds { Clouds }
import ./likeness { Landmark, differ, repeats_any }
import ./plane { Plane }
import ./signal { Score, score }

// A view that Seek found, and the view that it started from.
pub data Find { id: Int, name: Text, plane: Plane, start: Plane, could_be_chance: Bool = false }
pub Find is Json

pub data Station { find: Find, score: Score, start_score: Score }

pub type Verdict = saved | no_better | already_saved

pub type Band {
  pub readonly cloud: Cloud,
  pub readonly stations: List<Station>,
  // Finds from before an edit, which don't keep the rules on these rows.
  pub readonly hidden: List<Find>,
}
  // The scores that a station shows are the real ones, and it beats the view that Seek started
  // from.
  claim every station in @stations {
    station.score == score(@cloud, station.find.plane)
      and station.start_score == score(@cloud, station.find.start)
      and station.score > station.start_score
  }
  // Each station differs from every one that was saved before it.
  claim every later in 0..@stations.size {
    every earlier in 0..later {
      differ(@cloud, @stations[earlier].find.plane, @stations[later].find.plane)
    }
  }
  // None is hidden without cause.
  claim every find in @hidden {
    score(@cloud, find.plane) <= score(@cloud, find.start)
      or any station in @stations { not differ(@cloud, station.find.plane, find.plane) }
  }

pub fn Band.new(cloud: Cloud, finds: [Find]) -> Band {
  claim identical(result.cloud, cloud)

  // Each find that's undamaged is shown, or else counted among the hidden.
  claim every find in finds { not find.fits(cloud) or result.has(find.id) }

  // Stations that kept the rules all come back, in their order.
  claim if every at in 0..finds.size { belongs_after(finds[..at], finds[at], cloud) } {
    result.stations.size == finds.size
      and every at, find in finds { identical(result.stations[at].find, find) }
  }

  var band = Band { cloud, stations: [], hidden: [] }
  for at, find in finds {
    invariant every done in 0..at { not finds[done].fits(cloud) or band.has(finds[done].id) }
    invariant if every done in 0..finds.size { belongs_after(finds[..done], finds[done], cloud) } {
      band.stations.size == at
        and band.hidden.is_empty()
        and every done in 0..at { identical(band.stations[done].find, finds[done]) }
    }

    if not find.fits(cloud) or band.has(find.id) { continue }
    if band.admit(find) != :saved { band.hidden.push(find) }
  }

  band
}

fn Find.fits(self, cloud: Cloud) -> Bool {
  @plane.fits(cloud.dimensions()) and @start.fits(cloud.dimensions())
}

fn Band.has(self, id: Int) -> Bool { @shows(id) or @hidden.any(find => find.id == id) }

pub fn Band.shows(self, id: Int) -> Bool { @stations.any(station => station.find.id == id) }

spec fn belongs_after(earlier: [Find], find: Find, cloud: Cloud) -> Bool {
  find.plane.fits(cloud.dimensions())
    and find.start.fits(cloud.dimensions())
    and score(cloud, find.plane) > score(cloud, find.start)
    and every other in earlier {
      other.id != find.id and differ(cloud, other.plane, find.plane)
    }
}

// What would become of a view that Seek offered.
pub fn Band.judge(self, view: Plane, start: Plane) -> Verdict {
  if repeats_any(@cloud, view, @planes()) { :already_saved } else { @judge_as_station(view, start) }
}

// Seek's way onto the band. It's stricter than the way back for a station that was saved before.
pub fn Band.offer(edit self, find: Find) -> Verdict {
  spec is_repeat = repeats_any(old @cloud, find.plane, old @planes())

  claim (result == :saved) == (not is_repeat and (old self).would_keep(find))
  claim if result == :saved { @is_one_more_than(old self, find) } else { identical(self, old self) }

  if repeats_any(@cloud, find.plane, @planes()) { :already_saved } else { @admit(find) }
}

fn Band.admit(edit self, find: Find) -> Verdict {
  claim (result == :saved) == (old self).would_keep(find)
  claim if result == :saved { @is_one_more_than(old self, find) } else { identical(self, old self) }

  verdict = @judge_as_station(find.plane, find.start)
  if verdict == :saved {
    @stations.push(Station {
      find,
      score: score(@cloud, find.plane),
      start_score: score(@cloud, find.start),
    })
  }

  verdict
}

spec fn Band.would_keep(self, find: Find) -> Bool {
  score(@cloud, find.plane) > score(@cloud, find.start)
    and every station in @stations { differ(@cloud, station.find.plane, find.plane) }
}

// Saving a station never costs another.
spec fn Band.is_one_more_than(self, before: Band, find: Find) -> Bool {
  identical(@cloud, before.cloud)
    and identical(@hidden, before.hidden)
    and @stations.size == before.stations.size + 1
    and identical(@stations[@stations.size - 1].find, find)
    and every i, station in before.stations { identical(@stations[i], station) }
}

fn Band.judge_as_station(self, view: Plane, start: Plane) -> Verdict {
  if @stations.any(station => not differ(@cloud, station.find.plane, view)) {
    return :already_saved
  }

  if score(@cloud, view) > score(@cloud, start) { :saved } else { :no_better }
}

pub fn Band.landmarks(self) -> List<Landmark> {
  clouds = Clouds.without_ratios(@cloud)
  @stations.map(station => Landmark(clouds, station.find.plane, [], []))
}

fn Band.planes(self) -> List<Plane> { @stations.map(station => station.find.plane) }

pub fn Band.finds(self) -> List<Find> { @stations.map(station => station.find) }

// The first name such as "Station 3" that isn't in use.
pub fn Band.free_name(self) -> Text {
  var number = 1
  names = (@finds() + @hidden).map(find => find.name)
  while names.has("Station {number}") { number += 1 }
  "Station {number}"
}

// The finds that are carried to a table, and then those that were waiting there, each once. One
// that comes back has the angle that it had there, and the name that it has now.
pub fn merged(carried: [Find], waiting: [Find]) -> List<Find> {
  claim every find in carried + waiting {
    any kept in result { kept.id == find.id }
  }

  var all = List<Find>()
  for find in carried + waiting {
    if all.any(other => other.id == find.id) { continue }
    named = carried.first_where(other => other.id == find.id and other.is_named()) else find
    as_it_was = waiting.first_where(other => other.id == find.id) else find
    all.push(Find { ..as_it_was, name: named.name })
  }

  all
}

fn Find.is_named(self) -> Bool { @name.strip_prefix("Station ")?.to_int() is none }
