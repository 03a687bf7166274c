// The open table's stations, which are kept in the browser.
import json { Json }
import storage
import widgets/toasts
import ./band { Band, Find, Objection, Station, Verdict }
import ./cloud { Cloud }
import ./clouds { Clouds }
import ./kinship { Kinship }
import ./seeker
import ./tuner

type Filed = Map<Text, List<Find>>

data Shelves {
  // Each cloud's finds, under its fingerprint. They include those that its band hides.
  finds: Filed = Map(),
  // The ids of forgotten stations, which mustn't come back when a table's old rows do.
  forgotten: List<Int> = [],
  // How many touch-ups there have been, on any table.
  touch_ups: Int = 0,
}

Shelves is Json

live shelves = storage.slot("stations", Shelves {})
pub live fingerprint = tuner.table.cloud.fingerprint()
live shelf = finds_under(@fingerprint)

pub live band = band_of(@shelf)

// For each touch-up that can still be undone, its station on every shelf as it would be without it.
var undoable = Map<Int, Filed>()

fn band_of(finds: [Find]) -> Band { Band(clouds_for(finds), finds) }

fn clouds_for(finds: [Find]) -> Clouds {
  if tuner.by_ratio.is_empty() and finds.all(find => find.by_ratio.is_empty()) {
    Clouds.without_ratios(tuner.table.cloud)
  } else {
    tuner.clouds
  }
}

pub fn offer(find: Find) -> Verdict {
  var larger = copy @band
  verdict = larger.offer(find)
  if verdict == :saved { shelve(@fingerprint, @shelf + [find]) }
  verdict
}

pub fn rename(id: Int, name: Str) {
  if name.is_blank() { return }
  shelve(@fingerprint, @shelf.map(find => if find.id == id {
    Find { ..find, name: name.trim() }
  } else {
    find
  }))
}

// Moves a station to the picture that's showing.
pub action touch_up(id: Int) {
  overlap if running

  tuner.freeze()
  former = copy (@band.finds().first_where(find => find.id == id) else return)
  number = @shelves.value.touch_ups + 1
  kept = Find { ..former, plane: tuner.angle, by_ratio: tuner.by_ratio, touch_up: number }
  if @band.objection_to(kept) is some(objection) {
    refuse("{kept.name} is unchanged. {words_for(objection)}")
    return
  }

  hidden = copy @band.hidden
  @undoable[number] = copies_of(id)
  @shelves.change(it => it.touch_ups = number)
  shelve(@fingerprint, @band.shelf_with(@shelf, kept))
  seeker.note("Kept this view as {kept.name}, with a signal of {tuner.strength}.")
  is_undone = await toasts.show_with_button("Touched up {kept.name}.", "Undo")
  formers = @undoable.swap_remove(number) else panic("only this touch-up removes it")
  if is_undone { undo_touch_up(kept, formers, hidden) }
}

// `hidden` is the finds that were hidden before the touch-up, and so may be hidden again.
fn undo_touch_up(kept: Find, formers: Filed, hidden: [Find]) {
  if @shelves.value.forgotten.has(kept.id) {
    refuse("{kept.name} has been forgotten.")
    return
  }

  finds = band.undone(@shelf, formers.get(@fingerprint) else [], kept.touch_up)
  former: read Find? = finds.first_where(find => find.id == kept.id)
  if former is some(find) and @band.shows(find.id) {
    alike = Band(clouds_for(@shelf + [find]), @shelf).too_like(find)
    if alike.first_where(other => not hidden.has(other)) is some(other) {
      refuse("{find.name} is unchanged. Its former view is too like {other.name}.")
      return
    }
  }

  for key, copies in formers {
    shelve(key, band.undone(finds_under(key), copies, kept.touch_up))
  }

  seeker.note("{former?.name else kept.name} has its former view again.")
}

fn copies_of(id: Int) -> Filed {
  var copies = Map<Text, List<Find>>()
  for key, finds in @shelves.value.finds {
    if finds.first_where(find => find.id == id) is some(find) { copies[key] = [find] }
  }

  copies
}

// On a phone, the line under the buttons is out of sight from the cards.
fn refuse(words: Text) {
  seeker.note(words)
  toasts.show(words, kind: :warning, duration: 10s)
}

fn words_for(objection: Objection) -> Text {
  match objection {
    :no_better(to_beat) =>
      "This view's {tuner.strength} doesn't beat its starting view's {to_beat}."
    :too_like(name) => "This view is too like {name}."
  }
}

pub action forget(id: Int) {
  overlap if running

  station = copy (@band.stations.first_where(each => each.find.id == id) else return)
  forgotten = station.find
  (home, table, hidden) = (copy @fingerprint, copy tuner.table, copy @band.hidden)
  shelve(home, @shelf.filter(find => find.id != id))
  @shelves.change(it => it.forgotten.push(id))
  if tuner.taken_from == id { tuner.leave_station() }
  if not await toasts.show_with_button("Forgot {forgotten.name}.", "Undo") { return }
  @shelves.change(it => it.forgotten.retain(other => other != id))
  if home != @fingerprint or has_moved(station) {
    // Another table has been opened since. The station is judged again when its own comes back,
    // and at once if this is an edit of it.
    shelve(home, finds_under(home) + [forgotten])
    if kinship.between(table, tuner.table) is some(kin) {
      shelve(@fingerprint, band.merged(@shelf, carried([forgotten], kin)))
    }

    return
  }

  // It goes ahead of any hidden station that has taken its place.
  var finds = copy @shelf
  finds.insert(
    finds.find_where(find => hidden.has(find) and @band.shows(find.id)) else finds.size,
    forgotten,
  )
  restored = band_of(finds)
  if restored.shows(id) {
    shelve(home, finds)
  } else if restored.too_like(forgotten).first_where(find => find.touch_up > 0) is some(other) {
    toasts.show("{forgotten.name} can't come back, since it's too like {other.name}.")
  } else {
    toasts.show("Seek has already found that station again.")
  }
}

// An offset leaves the table's fingerprint, and yet it's an edit of a column that's by ratio.
fn has_moved(station: Station) -> Bool {
  by_ratio = station.find.by_ratio
  not by_ratio.is_empty()
    and (not tuner.clouds.allow(by_ratio) or tuner.clouds.by(by_ratio).value != station.cloud.value)
}

// An edit or a rounding gives a table a new fingerprint, so its stations have to be carried over.
// They're judged again, and of two that are alike, the earlier cloud's is shown.
pub fn hand_on(from: [(Cloud, Kinship)], to: Cloud) {
  handed = carried_from(@shelves.value.finds, from)
  key = to.fingerprint()
  for _, edit formers in @undoable {
    formers[key] = band.merged(carried_from(formers, from), formers.get(key) else [])
  }

  if from.is_empty() or (handed.is_empty() and finds_under(key).is_empty()) { return }
  waiting = finds_under(key).filter(find => not @shelves.value.forgotten.has(find.id))
  shelve(key, band.merged(handed, waiting))
}

fn carried_from(filed: Filed, from: [(Cloud, Kinship)]) -> List<Find> {
  from.flat_map(((cloud, kin)) => carried(filed.get(cloud.fingerprint()) else [], kin))
}

fn carried(finds: [Find], kin: Kinship) -> List<Find> {
  finds.filter_map(find => Find {
    ..find,
    plane: try kin.carry(find.plane),
    start: try kin.carry(find.start),
    by_ratio: kin.carry_switches(find.by_ratio),
  })
}

fn finds_under(key: Str) -> List<Find> { @shelves.value.finds.get(key) else [] }

fn shelve(key: Text, finds: List<Find>) { @shelves.change(it => it.finds[key] = copy finds) }
