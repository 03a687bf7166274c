// The open table's stations, which are kept in the browser.
import storage
import widgets/toasts
import ./band { Band, Objection, Station, Verdict }
import ./clouds { Clouds }
import ./find { Find, undone }
import ./kinship
import ./seeker
import ./shelves { Earlier, Formers, Home, Shelves }
import ./tables
import ./tuner

live stored = storage.slot("stations", Shelves())
live shelves = upgraded(@stored.value)
pub live fingerprint = tuner.table.cloud.fingerprint()

pub live home: Home = if tables.sample is some(sample) {
  :sample(sample)
} else {
  :own(@fingerprint)
}

live shelf = @shelves.at(@home)

pub live band = band_of(@shelf)

// For each touch-up that can still be undone, its station on every shelf as it would be without it.
var undoable = Map<Int, Formers>()

fn band_of(finds: [Find]) -> Band { Band(clouds_for(finds), finds) }

fn clouds_for(finds: [Find]) -> Clouds {
  if tuner.by_ratio.is_empty() and finds.all(find => find.by_ratio.is_empty()) {
    Clouds.without_ratios(tuner.table.cloud)
  } else {
    tuner.clouds
  }
}

pub fn offer(find: Find) -> Verdict {
  var larger = copy @band
  verdict = larger.admit(find, :seek)
  if verdict == :saved { shelve(@shelf + [find]) }
  verdict
}

pub fn rename(id: Int, name: Str) {
  if name.is_blank() { return }
  shelve(@shelf.map(find => if find.id == id { Find { ..find, name: name.trim() } } else { find }))
}

// Moves a station to the picture that's showing.
pub action touch_up(id: Int) {
  overlap if running

  tuner.freeze()
  former = copy (@band.finds().first_where(find => find.id == id) else return)
  number = @shelves.touch_ups + 1
  kept = Find { ..former, plane: tuner.angle, by_ratio: tuner.by_ratio, touch_up: number }
  if @band.objection_to(kept) is some(objection) {
    refuse("{kept.name} is unchanged. {words_for(objection)}")
    return
  }

  (touched_at, hidden) = (copy @home, copy @band.hidden)
  @undoable[number] = @shelves.formers_of(id)
  finds = @band.shelf_with(@shelf, kept)
  upgrade_and_change(it => it.touch_up(touched_at, finds, number))
  seeker.note("Kept this view as {kept.name}, with a signal of {tuner.strength}.")
  is_undone = await toasts.show_with_button("Touched up {kept.name}.", "Undo")
  formers = @undoable.swap_remove(number) else panic("only this touch-up removes it")
  if is_undone { undo_touch_up(kept, touched_at, formers, hidden) }
}

// `hidden` is the finds that were hidden before the touch-up, and so may be hidden again.
fn undo_touch_up(kept: Find, touched_at: Home, formers: Formers, hidden: [Find]) {
  if not @shelves.waiting_at(touched_at).any(find => find.id == kept.id) {
    refuse("{kept.name} has been forgotten.")
    return
  }

  finds = undone(@shelf, formers.at(@home), kept.touch_up)
  former: read Find? = finds.first_where(find => find.id == kept.id)
  if former is some(find) and @band.shows(find.id) {
    alike = Band(clouds_for(@shelf + [find]), @shelf).too_like(find)
    if alike.first_where(other => not hidden.has(other)) is some(other) {
      refuse("{find.name} is unchanged. Its former view is too like {other.name}.")
      return
    }
  }

  upgrade_and_change(it => it.undo_touch_up(formers, kept.touch_up))
  seeker.note("{former?.name else kept.name} has its former view again.")
}

// On a phone, the line under the buttons is out of sight from the cards.
fn refuse(words: Text) {
  seeker.note(words)
  toasts.show(words, kind: :warning, duration: 10s)
}

fn words_for(objection: Objection) -> Text {
  match objection {
    :no_better(to_beat) =>
      "This view's {tuner.strength} doesn't beat its starting view's {to_beat}."
    :too_like(name) => "This view is too like {name}."
  }
}

pub action forget(id: Int) {
  overlap if running

  station = copy (@band.stations.first_where(each => each.find.id == id) else return)
  forgotten = station.find
  (forgotten_at, table, hidden) = (copy @home, copy tuner.table, copy @band.hidden)
  upgrade_and_change(it => it.forget(forgotten_at, id))
  if tuner.taken_from == id { tuner.leave_station() }
  if not await toasts.show_with_button("Forgot {forgotten.name}.", "Undo") { return }
  upgrade_and_change(it => it.unforget(forgotten_at, id))
  if forgotten_at != @home or has_moved(station) {
    // Another table has been opened since. The station is judged again when its own comes back,
    // and at once if this is an edit of it.
    (open, kin) = (copy @home, kinship.between(table, tuner.table))
    upgrade_and_change(it => it.put_back(forgotten_at, forgotten, open, kin))
    return
  }

  // It goes ahead of any hidden station that has taken its place.
  var finds = copy @shelf
  finds.insert(
    finds.find_where(find => hidden.has(find) and @band.shows(find.id)) else finds.size,
    forgotten,
  )
  restored = band_of(finds)
  if restored.shows(id) {
    shelve(finds)
  } else if restored.too_like(forgotten).first_where(find => find.touch_up > 0) is some(other) {
    toasts.show("{forgotten.name} can't come back, since it's too like {other.name}.")
  } else {
    toasts.show("Seek has already found that station again.")
  }
}

// An offset leaves the table's fingerprint, and yet it's an edit of a column that's by ratio.
fn has_moved(station: Station) -> Bool {
  by_ratio = station.find.by_ratio
  not by_ratio.is_empty()
    and (not tuner.clouds.allow(by_ratio) or tuner.clouds.by(by_ratio).value != station.cloud.value)
}

// An edit or a rounding gives a table a new home, so its stations have to be carried over.
pub fn hand_on(from: [Earlier], to: Home) {
  for _, edit formers in @undoable { formers.hand_on(from, to) }
  finds = @shelves.handed_on(from, to)
  if finds.is_empty() and @shelves.at(to).is_empty() { return }
  upgrade_and_change(it => it.stock(to, finds))
}

// Replaces the open table's shelf.
fn shelve(finds: [Find]) {
  open = copy @home
  upgrade_and_change(it => it.put(open, finds))
}

// Old storage is read as it would be once it's up to date, and is saved so at the first change.
fn upgraded(take found: Shelves) -> Shelves {
  found.upgrade_old_storage(tables.own is not none)
  found
}

fn upgrade_and_change(change: pure fn(edit Shelves)) {
  has_own = tables.own is not none
  @stored.change(it => {
    it.upgrade_old_storage(has_own)
    change(edit it)
  })
}
