// How stations are stored. Each sample has a shelf of them, and so does each state of the person's
// own table.
import json { Json }
import ./find { Find }
import ./samples { Sample }

// A table of one's own is known by its cloud's fingerprint.
pub type Home = sample(Sample) | own(fingerprint: Text)

// An edit of a sample's words or units has the sample's fingerprint, and yet needs its own shelf.
pub fn Home.key(self) -> Text {
  match self {
    :sample(sample) => sample.fingerprint
    :own(fingerprint) if is_a_samples(fingerprint) => "own {fingerprint}"
    :own(fingerprint) => fingerprint
  }
}

fn is_a_samples(fingerprint: Str) -> Bool {
  Sample.all.any(sample => sample.fingerprint == fingerprint)
}

// Under each home's key.
pub type Filed = Map<Text, List<Find>>

pub data Shelves {
  // They include those that a table's band hides.
  finds: Filed = Map(),
  // The ids of stations that were forgotten on a table of one's own, which mustn't come back when
  // its old rows do.
  forgotten: List<Int> = [],
  // How many touch-ups there have been, on any table.
  touch_ups: Int = 0,
  // It's false in what was stored before samples were told from tables of one's own.
  are_parted: Bool = false,
}

pub Shelves is Json

pub fn Shelves.under(self, key: Str) -> List<Find> { @finds.get(key) else [] }

pub fn Shelves.forget(edit self, home: Home, id: Int) {
  claim identical(@under(home.key()), (old self).under(home.key()).filter(find => find.id != id))

  // Forgetting on a sample changes nothing that a table of one's own is given, now or later.
  claim every fingerprint: Text {
    if home is :sample(_) {
      identical(
        @finds.get(Home.own(fingerprint).key()),
        (old self).finds.get(Home.own(fingerprint).key()),
      )
    }
  }

  claim if home is :sample(_) { @forgotten == old @forgotten }

  @finds[home.key()] = @under(home.key()).filter(find => find.id != id)
  if home is :own(_) { @forgotten.push(id) }
}

// The finds that a table gets back when an edit comes to it.
pub fn Shelves.waiting_at(self, home: Home) -> List<Find> {
  @under(home.key()).filter(find => not @forgotten.has(find.id))
}

// Gives a table the finds that it opens with. One that has come back is no longer forgotten.
pub fn Shelves.stock(edit self, home: Home, finds: [Find]) {
  claim identical(@waiting_at(home), @under(home.key())) and @under(home.key()).size == finds.size

  @finds[home.key()] = finds
  @forgotten.retain(id => finds.all(find => find.id != id))
}

// Brings older shelves up to date. A sample's may have been shared with the person's own table, if
// they have one, and nothing says where a station was forgotten.
pub fn Shelves.part(edit self, has_own: Bool) {
  if @are_parted { return }
  @are_parted = true
  for sample in Sample.all {
    finds = copy (@finds.get(sample.fingerprint) else continue)
    if has_own {
      _ = @finds.get_or_insert(Home.own(sample.fingerprint).key(), finds)
    }

    // One that the sample lacks may have been forgotten there, if it has as many dials.
    dials = sample.fingerprint.cut('-').0.to_int()
    lost = @finds.values()
      .flat_map(others => others)
      .filter(find => find.plane.across.size == dials and finds.all(other => other.id != find.id))
    @forgotten.retain(id => lost.all(find => find.id != id))
  }
}
