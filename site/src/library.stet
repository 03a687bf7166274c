// Which table is open. The person's own is kept in the browser, even while they look at a sample.
import json { Json }
import storage
import ./cloud { Cloud }
import ./colors
import ./dataset { Dataset }
import ./pointing
import ./samples { Sample }
import ./source { Source }
import ./stations
import ./tuner

data Saved { own: Source? = none, sample: Text = "shells" }
Saved is Json

live saved = storage.slot("tables", Saved {})

pub live own = @saved.value.own

// These belong to this tab, which goes on showing its table when another tab opens a different one.
pub var sample: Sample? = first_sample()
pub var source: Source = @sample?.source() else (@own else Sample.shells.source())

pub fn open_sample(chosen: Sample) {
  @saved.change(it => it.sample = chosen.name)
  @sample = chosen
  @source = chosen.source()
  show(dataset.read(@source))
}

// `table` is what `given` reads as.
pub fn open_own(given: Source, table: Dataset) {
  if not table.can_be_tuned() { return }
  if @own != given {
    // It may be the table that it replaces in other units, or the one that's showing.
    var earlier: List<Cloud> = [tuner.table.cloud]
    if @own is some(replaced) and replaced != @source {
      earlier.insert(0, dataset.read(replaced).cloud)
    }

    stations.hand_on(earlier, table.cloud)
  }

  @saved.set(Saved { own: given, sample: "" })
  @sample = none
  @source = given
  show(table)
}

fn show(table: Dataset) {
  is_same_object = table.cloud.is_near(tuner.table.cloud)
  tuner.load(table)
  if not is_same_object { pointing.let_go() }
  if not is_same_object or not colors.is_choice_offered() { colors.reset() }
}

// It's none if the page should open on the person's own table.
fn first_sample() -> Sample? {
  if Sample.from_name(@saved.value.sample) is some(last) { return last }
  if @own is some(table) and dataset.read(table).can_be_tuned() { none } else { :shells }
}
