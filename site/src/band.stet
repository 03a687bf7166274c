// The stations that have been saved for one cloud. Whatever a search proposes, and whatever was in
// the browser's storage, it gets onto the band only through `offer`.
import json { Json }
import ./cloud { Cloud }
import ./likeness { differ }
import ./plane { Plane }
import ./signal { Score, score }

// A view that Seek found, and the view that it started from.
pub data Find { id: Int, name: Text, plane: Plane, start: Plane, could_be_chance: Bool = false }
pub Find is Json

pub data Station { find: Find, score: Score, start_score: Score }

pub type Verdict = saved | no_better | already_saved

pub type Band { pub readonly cloud: Cloud, pub readonly stations: List<Station> }
  // The scores that a station shows are the real ones, and it beats the view that Seek started
  // from.
  claim every station in @stations {
    station.score == score(@cloud, station.find.plane)
      and station.start_score == score(@cloud, station.find.start)
      and station.score > station.start_score
  }
  // Each station differs from every one that was saved before it.
  claim every later in 0..@stations.size {
    every earlier in 0..later {
      differ(@cloud, @stations[earlier].find.plane, @stations[later].find.plane)
    }
  }

pub fn Band.new(cloud: Cloud, finds: [Find]) -> Band {
  claim identical(result.cloud, cloud)

  // Stations that kept the rules all come back, in their order.
  claim if every at in 0..finds.size { belongs_after(finds[..at], finds[at], cloud) } {
    result.stations.size == finds.size
      and every at, find in finds { identical(result.stations[at].find, find) }
  }

  var band = Band { cloud, stations: [] }
  size = cloud.dimensions()
  for at, find in finds {
    invariant if every done in 0..finds.size { belongs_after(finds[..done], finds[done], cloud) } {
      band.stations.size == at
        and every done in 0..at { identical(band.stations[done].find, finds[done]) }
    }

    is_sound = find.plane.fits(size) and find.start.fits(size)
    if is_sound and band.stations.all(station => station.find.id != find.id) {
      _ = band.offer(find)
    }
  }

  band
}

spec fn belongs_after(earlier: [Find], find: Find, cloud: Cloud) -> Bool {
  find.plane.fits(cloud.dimensions())
    and find.start.fits(cloud.dimensions())
    and score(cloud, find.plane) > score(cloud, find.start)
    and every other in earlier {
      other.id != find.id and differ(cloud, other.plane, find.plane)
    }
}

pub fn Band.judge(self, view: Plane, start: Plane) -> Verdict {
  if @stations.any(station => not differ(@cloud, station.find.plane, view)) {
    return :already_saved
  }

  if score(@cloud, view) > score(@cloud, start) { :saved } else { :no_better }
}

pub fn Band.offer(edit self, find: Find) -> Verdict {
  spec is_better = score(old @cloud, find.plane) > score(old @cloud, find.start)
  spec is_new = every station in old @stations {
    differ(old @cloud, station.find.plane, find.plane)
  }

  claim (result == :saved) == (is_better and is_new)
  claim if result == :saved {
    @stations.size == (old @stations).size + 1
      and identical(@stations[@stations.size - 1].find, find)
  } else {
    identical(self, old self)
  }

  claim identical(@cloud, old @cloud)

  // Saving a station never costs another.
  claim every i, station in old @stations { identical(@stations[i], station) }

  verdict = @judge(find.plane, find.start)
  if verdict == :saved {
    @stations.push(Station {
      find,
      score: score(@cloud, find.plane),
      start_score: score(@cloud, find.start),
    })
  }

  verdict
}

pub fn Band.finds(self) -> List<Find> { @stations.map(station => station.find) }

// The first name such as "Station 3" that isn't in use.
pub fn Band.free_name(self) -> Text {
  var number = 1
  while @stations.any(station => station.find.name == "Station {number}") { number += 1 }
  "Station {number}"
}
