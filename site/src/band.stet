// The stations that have been saved for one cloud. Whatever a search proposes, and whatever was in
// the browser's storage, it gets onto the band only through `admit`.
import json { Json }
import ./cloud { Cloud }
import ./likeness { differ, repeats_any }
import ./plane { Plane }
import ./signal { Score, score }

// A view that Seek found, and the view that it started from.
pub data Find { id: Int, name: Text, plane: Plane, start: Plane, could_be_chance: Bool = false }
pub Find is Json

pub data Station { find: Find, score: Score, start_score: Score }

pub type Verdict = saved | no_better | already_saved

pub type Band { pub readonly cloud: Cloud, pub readonly stations: List<Station> }
  // The scores that a station shows are the real ones, and it beats the view that Seek started
  // from.
  claim every station in @stations {
    station.score == score(@cloud, station.find.plane)
      and station.start_score == score(@cloud, station.find.start)
      and station.score > station.start_score
  }
  // Each station differs from every one that was saved before it.
  claim every later in 0..@stations.size {
    every earlier in 0..later {
      differ(@cloud, @stations[earlier].find.plane, @stations[later].find.plane)
    }
  }

pub fn Band.new(cloud: Cloud, finds: [Find]) -> Band {
  claim identical(result.cloud, cloud)

  // Stations that kept the rules all come back, in their order.
  claim if every at in 0..finds.size { belongs_after(finds[..at], finds[at], cloud) } {
    result.stations.size == finds.size
      and every at, find in finds { identical(result.stations[at].find, find) }
  }

  var band = Band { cloud, stations: [] }
  size = cloud.dimensions()
  for at, find in finds {
    invariant if every done in 0..finds.size { belongs_after(finds[..done], finds[done], cloud) } {
      band.stations.size == at
        and every done in 0..at { identical(band.stations[done].find, finds[done]) }
    }

    is_sound = find.plane.fits(size) and find.start.fits(size)
    if is_sound and band.stations.all(station => station.find.id != find.id) {
      _ = band.admit(find)
    }
  }

  band
}

spec fn belongs_after(earlier: [Find], find: Find, cloud: Cloud) -> Bool {
  find.plane.fits(cloud.dimensions())
    and find.start.fits(cloud.dimensions())
    and score(cloud, find.plane) > score(cloud, find.start)
    and every other in earlier {
      other.id != find.id and differ(cloud, other.plane, find.plane)
    }
}

// What would become of a view that Seek offered.
pub fn Band.judge(self, view: Plane, start: Plane) -> Verdict {
  if repeats_any(@cloud, view, @planes()) { :already_saved } else { @judge_as_station(view, start) }
}

// Seek's way onto the band. It's stricter than the way back for a station that was saved before.
pub fn Band.offer(edit self, find: Find) -> Verdict {
  spec is_repeat = repeats_any(old @cloud, find.plane, old @planes())

  claim (result == :saved) == (not is_repeat and (old self).would_keep(find))
  claim if result == :saved { @is_one_more_than(old self, find) } else { identical(self, old self) }

  if repeats_any(@cloud, find.plane, @planes()) { :already_saved } else { @admit(find) }
}

pub fn Band.admit(edit self, find: Find) -> Verdict {
  claim (result == :saved) == (old self).would_keep(find)
  claim if result == :saved { @is_one_more_than(old self, find) } else { identical(self, old self) }

  verdict = @judge_as_station(find.plane, find.start)
  if verdict == :saved {
    @stations.push(Station {
      find,
      score: score(@cloud, find.plane),
      start_score: score(@cloud, find.start),
    })
  }

  verdict
}

spec fn Band.would_keep(self, find: Find) -> Bool {
  score(@cloud, find.plane) > score(@cloud, find.start)
    and every station in @stations { differ(@cloud, station.find.plane, find.plane) }
}

// Saving a station never costs another.
spec fn Band.is_one_more_than(self, before: Band, find: Find) -> Bool {
  identical(@cloud, before.cloud)
    and @stations.size == before.stations.size + 1
    and identical(@stations[@stations.size - 1].find, find)
    and every i, station in before.stations { identical(@stations[i], station) }
}

fn Band.judge_as_station(self, view: Plane, start: Plane) -> Verdict {
  if @stations.any(station => not differ(@cloud, station.find.plane, view)) {
    return :already_saved
  }

  if score(@cloud, view) > score(@cloud, start) { :saved } else { :no_better }
}

pub fn Band.planes(self) -> List<Plane> { @stations.map(station => station.find.plane) }

pub fn Band.finds(self) -> List<Find> { @stations.map(station => station.find) }

// The first name such as "Station 3" that isn't in use.
pub fn Band.free_name(self) -> Text {
  var number = 1
  while @stations.any(station => station.find.name == "Station {number}") { number += 1 }
  "Station {number}"
}
