// How stations are stored. Each sample has a shelf of them, and so does each state of the person's
// own table.
import json { Json }
import ./find { Find, merged, undone }
import ./kinship { Kinship }
import ./samples { Sample }

// A table of one's own is known by its cloud's fingerprint.
pub type Home = sample(Sample) | own(fingerprint: Text)

// An edit of a sample's words or units has the sample's fingerprint, and yet needs its own shelf.
fn Home.key(self) -> Text {
  match self {
    :sample(sample) => sample.fingerprint
    :own(fingerprint) if is_a_samples(fingerprint) => "own {fingerprint}"
    :own(fingerprint) => fingerprint
  }
}

fn is_a_samples(fingerprint: Str) -> Bool {
  Sample.all.any(sample => sample.fingerprint == fingerprint)
}

// Under each home's key.
type Filed = Map<Text, List<Find>>

pub type Shelves {
  // They include those that a table's band hides.
  finds: Filed = Map(),
  // The ids of stations that were forgotten on a table of one's own, which mustn't come back when
  // its old rows do.
  forgotten: List<Int> = [],
  // How many touch-ups there have been, on any table.
  pub readonly touch_ups: Int = 0,
  // It's false in old storage, where a sample's shelf wasn't parted from that of one's own table.
  are_parted: Bool = false,
}

pub Shelves is Json

pub fn Shelves.new() -> Shelves { Shelves {} }

pub fn Shelves.at(self, home: Home) -> List<Find> { @finds.get(home.key()) else [] }

pub fn Shelves.put(edit self, home: Home, take finds: List<Find>) { @finds[home.key()] = finds }

pub fn Shelves.forget(edit self, home: Home, id: Int) {
  claim identical(@at(home), (old self).at(home).filter(find => find.id != id))

  // Forgetting on a sample changes nothing that a table of one's own is given, now or later.
  claim every fingerprint: Text {
    if home is :sample(_) {
      identical(
        @finds.get(Home.own(fingerprint).key()),
        (old self).finds.get(Home.own(fingerprint).key()),
      )
    }
  }

  claim if home is :sample(_) { @forgotten == old @forgotten }

  @put(home, @at(home).filter(find => find.id != id))
  if home is :own(_) { @forgotten.push(id) }
}

// The station may come back with its old rows again. This doesn't put it on a shelf.
pub fn Shelves.unforget(edit self, home: Home, id: Int) {
  if home is :own(_) { @forgotten.retain(other => other != id) }
}

// Puts a find back on a table that has since been left, and on the one that's `open` now if `kin`
// says that it's an edit of that.
pub fn Shelves.put_back(edit self, home: Home, find: Find, open: Home, kin: Kinship?) {
  @put(home, @at(home) + [find])
  if kin is some(edited) { @put(open, merged(@at(open), carried([find], edited))) }
}

// The finds that a table gets back when an edit comes to it.
pub fn Shelves.waiting_at(self, home: Home) -> List<Find> {
  @at(home).filter(find => not @forgotten.has(find.id))
}

// A table that another is an edit or a conversion of.
pub data Earlier { home: Home, kin: Kinship }

// The finds that a table opens with: those of its earlier states, and those that it had before. Of
// two that are alike the band shows the first, so any that only a sample has come last.
pub fn Shelves.handed_on(self, from: [Earlier], to: Home) -> List<Find> {
  // Only an edit leaves out the stations that were forgotten on another state of the table.
  waiting = if from.is_empty() { @at(to) } else { @waiting_at(to) }
  var handed = List<Find>(), own_ids = Set.of(waiting.map(find => find.id))
  for earlier in from {
    for find in carried(@at(earlier.home), earlier.kin) {
      if earlier.home is :own(_) { _ = own_ids.add(find.id) }
      handed.push(find)
    }
  }

  all = merged(handed, waiting)
  all.filter(find => own_ids.has(find.id)) + all.filter(find => not own_ids.has(find.id))
}

// Gives a table the finds that it opens with. One that has come back is no longer forgotten.
pub fn Shelves.stock(edit self, home: Home, finds: [Find]) {
  claim identical(@waiting_at(home), @at(home)) and @at(home).size == finds.size

  @put(home, finds)
  @forgotten.retain(id => finds.all(find => find.id != id))
}

fn carried(finds: [Find], kin: Kinship) -> List<Find> {
  finds.filter_map(find => Find {
    ..find,
    plane: try kin.carry(find.plane),
    start: try kin.carry(find.start),
    by_ratio: kin.carry_switches(find.by_ratio),
  })
}

// A station as it would be on each shelf without one of its touch-ups, for that one's Undo.
pub type Formers { finds: Filed }

pub fn Formers.at(self, home: Home) -> List<Find> { @finds.get(home.key()) else [] }

// An edit carries the touch-up to another shelf, so its Undo has to follow.
pub fn Formers.hand_on(edit self, from: [Earlier], to: Home) {
  handed = from.flat_map(earlier => carried(@at(earlier.home), earlier.kin))
  @finds[to.key()] = merged(handed, @at(to))
}

pub fn Shelves.formers_of(self, id: Int) -> Formers {
  var copies = Map<Text, List<Find>>()
  for key, finds in @finds {
    if finds.first_where(find => find.id == id) is some(find) { copies[key] = [find] }
  }

  Formers { finds: copies }
}

// `finds` is the shelf as touch-up `number` leaves it.
pub fn Shelves.touch_up(edit self, home: Home, finds: [Find], number: Int) {
  @touch_ups = number
  @put(home, finds)
}

pub fn Shelves.undo_touch_up(edit self, formers: Formers, number: Int) {
  for key, copies in formers.finds {
    @finds[key] = undone(@finds.get(key) else [], copies, number)
  }
}

// Brings older storage up to date. A sample's shelf may have been shared with the person's own
// table, if they have one, and nothing says where a station was forgotten.
pub fn Shelves.upgrade_old_storage(edit self, has_own: Bool) {
  if @are_parted { return }
  @are_parted = true
  for sample in Sample.all {
    finds = copy (@finds.get(sample.fingerprint) else continue)
    if has_own {
      _ = @finds.get_or_insert(Home.own(sample.fingerprint).key(), finds)
    }

    // One that the sample lacks may have been forgotten there, if it has as many dials.
    dials = sample.fingerprint.cut('-').0.to_int()
    lost = @finds.values()
      .flat_map(others => others)
      .filter(find => find.plane.across.size == dials and finds.all(other => other.id != find.id))
    @forgotten.retain(id => lost.all(find => find.id != id))
  }
}
