// Which table is open. The person's own is kept in the browser, even while they look at a sample.
import json { Json }
import storage
import ./cloud { Cloud }
import ./colors
import ./dataset { Dataset }
import ./kinship { Kinship }
import ./pointing
import ./samples { Sample }
import ./source { Source }
import ./stations
import ./tuner

data Saved { own: Source? = none, sample: Text = "shells" }
Saved is Json

live saved = storage.slot("tables", Saved {})

pub live own = @saved.value.own

// These belong to this tab, which goes on showing its table when another tab opens a different one.
pub var sample: Sample? = first_sample()
pub var source: Source = @sample?.source() else (@own else Sample.shells.source())

pub fn open_sample(chosen: Sample) {
  @saved.change(it => it.sample = chosen.name)
  @sample = chosen
  @source = chosen.source()
  table = dataset.read(@source)
  show(table, kinship.between(tuner.table, table))
}

// Goes back to the person's own table, as it was.
pub fn open_own(given: Source) {
  table = dataset.read(given)
  if table.can_be_tuned() { show_own(given, table, kinship.between(tuner.table, table)) }
}

// Makes `given` the person's own table. `table` is what it reads as.
pub fn tune_in(given: Source, table: Dataset) {
  require table.can_be_tuned()

  // It may be an edit or a conversion of the table that it replaces, or of the one that's showing.
  var earlier = List<(Cloud, Kinship)>()
  if @own is some(own) and own != @source {
    replaced = dataset.read(own)
    if kinship.between(replaced, table) is some(kin) { earlier.push((replaced.cloud, kin)) }
  }

  with_showing = kinship.between(tuner.table, table)
  if with_showing is some(kin) { earlier.push((tuner.table.cloud, kin)) }
  stations.hand_on(earlier, table.cloud)
  show_own(given, table, with_showing)
}

fn show_own(given: Source, table: Dataset, kin: Kinship?) {
  @saved.set(Saved { own: given, sample: "" })
  @sample = none
  @source = given
  show(table, kin)
}

// `kin` is how the table is related to the one that's showing.
fn show(table: Dataset, kin: Kinship?) {
  columns = copy tuner.table.columns
  pointing.follow(dot => kin?.follow(dot, tuner.table, table))
  tuner.load(table, kin)
  if kin is none { colors.reset() } else { colors.follow(columns) }
}

// It's none if the page should open on the person's own table.
fn first_sample() -> Sample? {
  if Sample.from_name(@saved.value.sample) is some(last) { return last }
  if @own is some(table) and dataset.read(table).can_be_tuned() { none } else { :shells }
}
