// The stations that have been saved for one cloud. Whatever a search proposes, and whatever was in
// the browser's storage, it gets onto the band only through `offer`.
import json { Json }
import ./cloud { Cloud }
import ./likeness { differ }
import ./plane { Plane }
import ./signal { Score, score }

// A view that Seek found, and the view that it started from.
pub data Find { plane: Plane, start: Plane }
pub Find is Json

pub data Station { key number: Int, name: Text, find: Find, score: Score, start_score: Score }

pub type Verdict = saved | no_better | already_saved

pub type Band { cloud: Cloud, pub readonly stations: List<Station> }
  // The scores that a station shows are the real ones, and it beats the view that Seek started
  // from.
  claim every station in @stations {
    station.score == score(@cloud, station.find.plane)
      and station.start_score == score(@cloud, station.find.start)
      and station.score > station.start_score
  }
  // Each station differs from every one that was saved before it.
  claim every later in 0..@stations.size {
    every earlier in 0..later {
      differ(@cloud, @stations[earlier].find.plane, @stations[later].find.plane)
    }
  }

pub fn Band.new(cloud: Cloud) -> Band { Band { cloud, stations: [] } }

pub fn Band.judge(self, find: Find) -> Verdict {
  if score(@cloud, find.plane) <= score(@cloud, find.start) { return :no_better }
  if @stations.all(station => differ(@cloud, station.find.plane, find.plane)) {
    :saved
  } else {
    :already_saved
  }
}

pub fn Band.offer(edit self, number: Int, name: Str, find: Find) -> Verdict {
  spec is_better = score(old @cloud, find.plane) > score(old @cloud, find.start)
  spec is_new = every station in old @stations {
    differ(old @cloud, station.find.plane, find.plane)
  }

  claim (result == :saved) == (is_better and is_new)
  claim if result == :saved {
    @stations.size == (old @stations).size + 1
      and identical(@stations[@stations.size - 1].find, find)
  } else {
    identical(self, old self)
  }

  // Saving a station never costs another.
  claim every i, station in old @stations { identical(@stations[i], station) }

  verdict = @judge(find)
  if verdict == :saved {
    @stations.push(Station {
      number,
      name,
      find,
      score: score(@cloud, find.plane),
      start_score: score(@cloud, find.start),
    })
  }

  verdict
}
