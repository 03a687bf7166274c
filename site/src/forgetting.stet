// Forgetting a station, and its Undo.
import widgets/toasts
import ./band { Station }
import ./dataset { Dataset }
import ./find { Find }
import ./kinship
import ./shelves { Home }
import ./stations
import ./tuner

pub action forget(id: Int) {
  overlap if running

  station = copy (stations.band.stations.first_where(each => each.find.id == id) else return)
  (home, table, hidden) = (copy stations.home, copy tuner.table, copy stations.band.hidden)
  stations.upgrade_and_change(it => it.forget(home, id))
  if tuner.taken_from == id { tuner.leave_station() }
  if not await toasts.show_with_button("Forgot {station.find.name}.", "Undo") { return }

  stations.upgrade_and_change(it => it.unforget(home, id))
  if home == stations.home and not has_moved(station) {
    show_again(station.find, hidden)
  } else {
    shelve_again(station.find, home, table)
  }
}

// The Undo while the station's table is still showing, which is refused unless it can be shown.
// `hidden` is the finds that were hidden before, and it goes ahead of any that has taken its place.
fn show_again(forgotten: Find, hidden: [Find]) {
  var finds = copy stations.shelf
  finds.insert(
    finds.find_where(find => hidden.has(find) and stations.band.shows(find.id)) else finds.size,
    forgotten,
  )
  restored = stations.band_of(finds)
  if restored.shows(forgotten.id) {
    stations.shelve(finds)
  } else if restored.too_like(forgotten).first_where(find => find.touch_up > 0) is some(other) {
    toasts.show("{forgotten.name} can't come back, since it's too like {other.name}.")
  } else {
    toasts.show("Seek has already found that station again.")
  }
}

// The Undo once another table has been opened, which is never refused. The station is judged when
// its own `table` comes back, and at once if the open one is an edit of that.
fn shelve_again(forgotten: Find, home: Home, table: Dataset) {
  (open, kin) = (copy stations.home, kinship.between(table, tuner.table))
  stations.upgrade_and_change(it => it.put_back(home, forgotten, open, kin))
}

// An offset leaves the table's fingerprint, and yet it's an edit of a column that's by ratio.
fn has_moved(station: Station) -> Bool {
  by_ratio = station.find.by_ratio
  not by_ratio.is_empty()
    and (not tuner.clouds.allow(by_ratio) or tuner.clouds.by(by_ratio).value != station.cloud.value)
}
