// "Keep this view", which moves a station to the picture that's showing, and its Undo.
import widgets/toasts
import ./band { Band, Objection }
import ./find { Find, undone }
import ./seeker
import ./shelves { Earlier, Formers, Home }
import ./stations
import ./tuner

// Under the number of each touch-up that can still be undone.
var undoable = Map<Int, Formers>()

pub action keep_view(id: Int) {
  overlap if running

  tuner.freeze()
  former = copy (stations.band.finds().first_where(find => find.id == id) else return)
  number = stations.shelves.touch_ups + 1
  kept = Find { ..former, plane: tuner.angle, by_ratio: tuner.by_ratio, touch_up: number }
  if stations.band.objection_to(kept) is some(objection) {
    refuse("{kept.name} is unchanged. {words_for(objection)}")
    return
  }

  (home, hidden) = (copy stations.home, copy stations.band.hidden)
  @undoable[number] = stations.shelves.formers_of(id)
  finds = stations.band.shelf_with(stations.shelf, kept)
  stations.upgrade_and_change(it => it.touch_up(home, finds, number))
  seeker.note("Kept this view as {kept.name}, with a signal of {tuner.strength}.")
  is_undone = await toasts.show_with_button("Touched up {kept.name}.", "Undo")
  formers = @undoable.swap_remove(number) else panic("only this touch-up removes it")
  if is_undone { take_back(kept, home, formers, hidden) }
}

// An Undo that's still on offer has to reach the table's new state too.
pub fn hand_on_undos(from: [Earlier], to: Home) {
  for _, edit formers in @undoable { formers.hand_on(from, to) }
}

// `hidden` is the finds that were hidden before the touch-up, and so may be hidden again.
fn take_back(kept: Find, touched_at: Home, formers: Formers, hidden: [Find]) {
  if not stations.shelves.waiting_at(touched_at).any(find => find.id == kept.id) {
    refuse("{kept.name} has been forgotten.")
    return
  }

  finds = undone(stations.shelf, formers.at(stations.home), kept.touch_up)
  former: read Find? = finds.first_where(find => find.id == kept.id)
  if former is some(find) and stations.band.shows(find.id) {
    alike = Band(stations.clouds_for(stations.shelf + [find]), stations.shelf).too_like(find)
    if alike.first_where(other => not hidden.has(other)) is some(other) {
      refuse("{find.name} is unchanged. Its former view is too like {other.name}.")
      return
    }
  }

  stations.upgrade_and_change(it => it.undo_touch_up(formers, kept.touch_up))
  seeker.note("{former?.name else kept.name} has its former view again.")
}

// On a phone, the line under the buttons is out of sight from the cards.
fn refuse(words: Text) {
  seeker.note(words)
  toasts.show(words, kind: :warning, duration: 10s)
}

fn words_for(objection: Objection) -> Text {
  match objection {
    :no_better(to_beat) =>
      "This view's {tuner.strength} doesn't beat its starting view's {to_beat}."
    :too_like(name) => "This view is too like {name}."
  }
}
