// The open table's stations, which are kept in the browser.
import storage
import ./band { Band, Verdict }
import ./clouds { Clouds }
import ./find { Find }
import ./shelves { Earlier, Home, Shelves }
import ./tables
import ./tuner

live stored = storage.slot("stations", Shelves())
pub live shelves = upgraded(@stored.value)
pub live fingerprint = tuner.table.cloud.fingerprint()

pub live home: Home = if tables.sample is some(sample) {
  :sample(sample)
} else {
  :own(@fingerprint)
}

pub live shelf = @shelves.at(@home)

pub live band = band_of(@shelf)

pub fn band_of(finds: [Find]) -> Band { Band(clouds_for(finds), finds) }

pub fn clouds_for(finds: [Find]) -> Clouds {
  if tuner.by_ratio.is_empty() and finds.all(find => find.by_ratio.is_empty()) {
    Clouds.without_ratios(tuner.table.cloud)
  } else {
    tuner.clouds
  }
}

pub fn offer(find: Find) -> Verdict {
  var larger = copy @band
  verdict = larger.admit(find, :seek)
  if verdict == :saved { shelve(@shelf + [find]) }
  verdict
}

pub fn rename(id: Int, name: Str) {
  if name.is_blank() { return }
  shelve(@shelf.map(find => if find.id == id { Find { ..find, name: name.trim() } } else { find }))
}

// An edit or a rounding gives a table a new home, so its stations have to be carried over.
pub fn hand_on(from: [Earlier], to: Home) {
  finds = @shelves.handed_on(from, to)
  if finds.is_empty() and @shelves.at(to).is_empty() { return }
  upgrade_and_change(it => it.stock(to, finds))
}

// Replaces the open table's shelf.
pub fn shelve(finds: [Find]) {
  open = copy @home
  upgrade_and_change(it => it.put(open, finds))
}

// Old storage is read as it would be once it's up to date, and is saved so at the first change.
fn upgraded(take found: Shelves) -> Shelves {
  found.upgrade_old_storage(tables.own is not none)
  found
}

pub fn upgrade_and_change(change: pure fn(edit Shelves)) {
  has_own = tables.own is not none
  @stored.change(it => {
    it.upgrade_old_storage(has_own)
    change(edit it)
  })
}
