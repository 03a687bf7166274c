// The stations that have been saved for one table. Whatever a search proposes, and whatever was in
// the browser's storage, it gets onto the band only through `admit`.
//
// A find gets these checks, in this order, and the first that it fails is the reason that's given.
//   From Seek (`judge`):          switches, repeat, likeness, score
//   From storage (`judge`):       switches, likeness, score. `Band.new` first drops a damaged one.
//   A touch-up (`objection_to`):  score, likeness. Its switches are showing, so they're allowed.
import ./cloud { Cloud }
import ./clouds { Clouds }
import ./find { Find }
import ./likeness { Landmark, differ, repeats_any }
import ./plane { Plane }
import ./signal { Score, score }

pub data Station { find: Find, cloud: Frozen<Cloud>, score: Score, start_score: Score }

fn Station.beats_start(self) -> Bool { @score > @start_score }

// A find that comes back through an edit or an Undo is from storage too.
pub type Origin = seek | storage

pub type Verdict = saved | no_better | already_saved | barred

pub type Band {
  pub readonly clouds: Clouds,
  pub readonly stations: List<Station>,
  // Finds from before an edit, which don't keep the rules on these rows.
  pub readonly hidden: List<Find>,
}
  // A station's cloud comes from its own switches, each of which can be on.
  claim every station in @stations {
    @clouds.allow(station.find.by_ratio)
      and identical(station.cloud, @clouds.by(station.find.by_ratio))
  }
  // The scores that a station shows are the real ones, and it beats the view that Seek started
  // from.
  claim every station in @stations {
    station.score == score(station.cloud.value, station.find.plane)
      and station.start_score == score(station.cloud.value, station.find.start)
      and station.score > station.start_score
  }
  // Each station differs from every one that was saved before it.
  claim every later in 0..@stations.size {
    every earlier in 0..later {
      @stations[earlier].find.differs_from(@stations[later].find, @clouds)
    }
  }
  // None is hidden without cause.
  claim every find in @hidden {
    not @clouds.allow(find.by_ratio)
      or not find.beats_start(@clouds)
      or any station in @stations { not station.find.differs_from(find, @clouds) }
  }

pub fn Band.new(clouds: Clouds, finds: [Find]) -> Band {
  claim identical(result.clouds, clouds)
  claim result.is_undamaged()

  // Each find that's undamaged is shown, or else counted among the hidden.
  claim every find in finds { not find.fits(clouds) or result.has(find.id) }

  // Stations that kept the rules all come back, in their order.
  claim if every at in 0..finds.size { belongs_after(finds[..at], finds[at], clouds) } {
    result.stations.size == finds.size
      and every at, find in finds { identical(result.stations[at].find, find) }
  }

  // So do those at the front, whatever comes after them.
  claim every last in 0..finds.size {
    if keep_the_rules(finds, last, clouds) { result.shows(finds[last].id) }
  }

  var band = Band { clouds, stations: [], hidden: [] }
  for at, find in finds {
    invariant band.is_undamaged()
    invariant every done in 0..at { not finds[done].fits(clouds) or band.has(finds[done].id) }
    invariant if keep_the_rules(finds, at - 1, clouds) {
      band.stations.size == at and band.hidden.is_empty()
    }

    invariant every done in 0..at {
      if keep_the_rules(finds, done, clouds) {
        done < band.stations.size and identical(band.stations[done].find, finds[done])
      }
    }

    // These two steps keep the proof's search short.
    prove if keep_the_rules(finds, at, clouds) {
      keep_the_rules(finds, at - 1, clouds)
        and belongs_after(finds[..at], find, clouds)
        and every done in 0..at { keep_the_rules(finds, done, clouds) }
    }

    prove if keep_the_rules(finds, at, clouds) { not band.has(find.id) and band.would_keep(find) }

    if not find.fits(clouds) or band.has(find.id) { continue }
    if band.admit(find, :storage) != :saved { band.hidden.push(find) }
  }

  band
}

// Each station's angles are true planes, and its id is its own.
spec fn Band.is_undamaged(self) -> Bool {
  every at, station in @stations {
    station.find.fits(@clouds)
      and every before in 0..at { @stations[before].find.id != station.find.id }
  }
}

fn Band.has(self, id: Int) -> Bool { @shows(id) or @hidden.any(find => find.id == id) }

pub fn Band.shows(self, id: Int) -> Bool { @stations.any(station => station.find.id == id) }

spec fn belongs_after(earlier: [Find], find: Find, clouds: Clouds) -> Bool {
  find.plane.fits(clouds.dials())
    and find.start.fits(clouds.dials())
    and (every dial in find.by_ratio { 0 <= dial < clouds.dials() })
    and clouds.allow(find.by_ratio)
    and find.beats_start(clouds)
    and every other in earlier { other.id != find.id and other.differs_from(find, clouds) }
}

spec fn keep_the_rules(finds: [Find], last: Int, clouds: Clouds) -> Bool {
  every at in 0..finds.size { at > last or belongs_after(finds[..at], finds[at], clouds) }
}

// What would become of a find if it were put after the last station.
pub fn Band.judge(self, find: Find, origin: Origin) -> Verdict {
  if not @clouds.allow(find.by_ratio) { return :barred }
  if origin == :seek and @is_repeated_by(find) { return :already_saved }
  if @stations.any(station => @are_alike(station.find, find)) { return :already_saved }
  if @scored(find).beats_start() { :saved } else { :no_better }
}

pub fn Band.admit(edit self, find: Find, origin: Origin) -> Verdict {
  claim (result == :saved)
    == ((old self).would_keep(find) and not (origin == :seek and (old self).is_repeated_by(find)))
  claim if result == :saved { @is_one_more_than(old self, find) } else { identical(self, old self) }

  verdict = @judge(find, origin)
  if verdict == :saved { @stations.push(@scored(find)) }
  verdict
}

fn Band.scored(self, find: Find) -> Station {
  cloud = @clouds.by(find.by_ratio)
  Station {
    find,
    score: score(cloud.value, find.plane),
    start_score: score(cloud.value, find.start),
    cloud,
  }
}

// The order can matter, so `earlier` has to be the one that comes first on the band.
fn Band.are_alike(self, earlier: Find, later: Find) -> Bool {
  not differ(@clouds.both.value, @angle_in_both(earlier), @angle_in_both(later))
}

fn Band.is_repeated_by(self, find: Find) -> Bool {
  saved = @stations.map(station => @angle_in_both(station.find))
  repeats_any(@clouds.both.value, @angle_in_both(find), saved, @clouds.dials())
}

fn Band.angle_in_both(self, find: Find) -> Plane { @clouds.in_both(find.plane, find.by_ratio) }

spec fn Band.would_keep(self, find: Find) -> Bool {
  @clouds.allow(find.by_ratio)
    and find.beats_start(@clouds)
    and every station in @stations { station.find.differs_from(find, @clouds) }
}

// Saving a station never costs another.
spec fn Band.is_one_more_than(self, before: Band, find: Find) -> Bool {
  identical(@clouds, before.clouds)
    and identical(@hidden, before.hidden)
    and @stations.size == before.stations.size + 1
    and identical(@stations[@stations.size - 1].find, find)
    and every i, station in before.stations { identical(@stations[i], station) }
}

pub type Objection = no_better(start_score: Score) | too_like(name: Text)

// Why a station can't be moved by hand to `moved`, which has its id.
pub fn Band.objection_to(self, moved: Find) -> Objection? {
  require @clouds.allow(moved.by_ratio)
  claim (result is none)
    == (moved.beats_start(@clouds) and every at in 0..@stations.size { @is_apart(at, moved) })

  station = @scored(moved)
  if not station.beats_start() { return :no_better(station.start_score) }
  :too_like((try @too_like(moved).first()).name)
}

// The other stations that `moved` doesn't differ from, in its own place on the band.
pub fn Band.too_like(self, moved: Find) -> List<Find> {
  claim result.is_empty() == (every at in 0..@stations.size { @is_apart(at, moved) })

  place = @place_of(moved.id)
  var alike = List<Find>()
  for at, station in @stations {
    if (at < place and @are_alike(station.find, moved))
        or (at > place and @are_alike(moved, station.find)) {
      alike.push(station.find)
    }
  }

  alike
}

fn Band.place_of(self, id: Int) -> Int {
  @stations.find_where(station => station.find.id == id) else @stations.size
}

spec fn Band.is_apart(self, at: Int, moved: Find) -> Bool {
  (if at < @place_of(moved.id) { @stations[at].find.differs_from(moved, @clouds) } else { true })
    and (if at > @place_of(moved.id) {
      moved.differs_from(@stations[at].find, @clouds)
    } else {
      true
    })
}

// What to store in place of `shelf`, which this band was made from, once a station has moved.
pub fn Band.shelf_with(self, shelf: [Find], moved: Find) -> List<Find> {
  // No other find is changed or lost, and the moved one is just as it was given.
  claim every find in result {
    if find.id == moved.id {
      identical(find, moved)
    } else {
      any was in shelf + @finds() { identical(find, was) }
    }
  }

  claim every was in shelf {
    any find in result { find.id == was.id }
  }

  claim @leads(result, moved)
    or every station in @stations { Band(@clouds, result).shows(station.find.id) }

  in_place = replaced(shelf, moved)
  after = Band(@clouds, in_place)
  if @stations.all(station => after.shows(station.find.id)) { return in_place }

  // The move has let out a hidden station, which mustn't push out one that's showing.
  replaced(@finds(), moved) + in_place.filter(find => not @shows(find.id))
}

// A move that isn't objected to hides no station, whatever else is on the shelf.
pub proof fn a_move_hides_no_station(band: Band, shelf: [Find], moved: Find) {
  require band.shows(moved.id), moved.fits(band.clouds), band.clouds.allow(moved.by_ratio)
  require band.is_undamaged()
  require band.objection_to(moved) returns _, band.objection_to(moved) is none
  require band.shelf_with(shelf, moved) returns _
  require Band(band.clouds, band.shelf_with(shelf, moved)) returns _

  spec after = Band(band.clouds, band.shelf_with(shelf, moved))
  claim every station in band.stations { after.shows(station.find.id) }

  // Where the finds aren't left in place, those that were showing come first.
  spec front = replaced(band.finds(), moved)
  spec stored = band.shelf_with(shelf, moved)
  prove band.stations[band.place_of(moved.id)].find.id == moved.id
  prove every at, station in band.stations {
    identical(front[at], if at == band.place_of(moved.id) { moved } else { station.find })
  }

  prove every at in 0..front.size { belongs_after(front[..at], front[at], band.clouds) }
  if band.leads(stored, moved) {
    prove every at in 0..front.size { identical(stored[at], front[at]) }
    prove every at in 0..front.size { belongs_after(stored[..at], stored[at], band.clouds) }
    prove every at in 0..front.size { keep_the_rules(stored, at, band.clouds) }
    prove every at in 0..front.size { after.shows(stored[at].id) }
  }
}

// Whether `finds` begins with the stations that are showing, in order, and with one of them moved.
spec fn Band.leads(self, finds: [Find], moved: Find) -> Bool {
  finds.size >= @stations.size and every at, station in @stations {
    identical(finds[at], if station.find.id == moved.id { moved } else { station.find })
  }
}

fn replaced(finds: [Find], moved: Find) -> List<Find> {
  finds.map(find => if find.id == moved.id { moved } else { find })
}

// The stations, for a hunt that has these switches.
pub fn Band.landmarks(self, hunted: [Int]) -> List<Landmark> {
  @stations.map(station => Landmark(@clouds, station.find.plane, station.find.by_ratio, hunted))
}

pub fn Band.finds(self) -> List<Find> { @stations.map(station => station.find) }

// The first name such as "Station 3" that isn't in use.
pub fn Band.free_name(self) -> Text {
  var number = 1
  names = (@finds() + @hidden).map(find => find.name)
  while names.has("Station {number}") { number += 1 }
  "Station {number}"
}
