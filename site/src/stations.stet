// The open table's stations, which are kept in the browser.
import json { Json }
import storage
import widgets/toasts
import ./band { Band, Find, Verdict }
import ./cloud { Cloud }
import ./tuner

// Each cloud's finds, under its fingerprint.
data Shelves { finds: Map<Text, List<Find>> = Map() }
Shelves is Json

live shelves = storage.slot("stations", Shelves {})
pub live fingerprint = tuner.table.cloud.fingerprint()

pub live band = Band(tuner.table.cloud, @shelves.value.finds.get(@fingerprint) else [])

pub fn offer(find: Find) -> Verdict {
  var larger = copy @band
  verdict = larger.offer(find)
  if verdict == :saved { shelve(larger.finds()) }
  verdict
}

pub fn rename(id: Int, name: Str) {
  if name.is_blank() { return }
  shelve(@band.finds()
    .map(find => if find.id == id { Find { ..find, name: name.trim() } } else { find }))
}

pub action forget(id: Int) {
  overlap if running

  forgotten = @band.finds().first_where(find => find.id == id) else return
  home = copy @fingerprint
  shelve(@band.finds().filter(find => find.id != id))
  if not await toasts.show_with_button("Forgot {forgotten.name}.", "Undo") { return }
  if home != @fingerprint {
    // Another table has been opened since. The station is judged again when its own comes back.
    @shelves.change(it => it.finds.get_or_insert(home, []).push(forgotten))
    return
  }

  var larger = copy @band
  if larger.admit(forgotten) == :saved {
    shelve(larger.finds())
  } else {
    toasts.show("Seek has already found that station again.")
  }
}

// Rounding gives the same measurements a new fingerprint, so their stations have to be carried
// over. They're judged again, and of two that are alike, the earlier cloud's is kept.
pub fn hand_on(from: [Cloud], to: Cloud) {
  key = to.fingerprint()
  keys = from.filter(cloud => cloud.is_near(to)).map(cloud => cloud.fingerprint())
  if keys.all(other => other == key or not @shelves.value.finds.has(other)) { return }
  finds = Band(to, (keys + [key]).flat_map(each => @shelves.value.finds.get(each) else [])).finds()
  @shelves.change(it => it.finds[key] = copy finds)
}

fn shelve(finds: List<Find>) {
  key = copy @fingerprint
  @shelves.change(it => it.finds[key] = copy finds)
}
