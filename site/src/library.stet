// Which table is open. The person's own is kept in the browser, even while they look at a sample.
import json { Json }
import storage
import ./cloud { Cloud }
import ./colors
import ./dataset { Dataset }
import ./kinship { Kinship }
import ./pointing
import ./ratio { Switches }
import ./samples { Sample }
import ./source { Source }
import ./stations
import ./switches
import ./tuner

data Saved { own: Source? = none, sample: Text = "shells" }
Saved is Json

live saved = storage.slot("tables", Saved {})

pub live own = @saved.value.own

// These belong to this tab, which goes on showing its table when another tab opens a different one.
pub var sample: Sample? = first_sample()
pub var source: Source = @sample?.source() else (@own else Sample.shells.source())

pub fn open_sample(chosen: Sample) {
  @saved.change(it => it.sample = chosen.name)
  @sample = chosen
  @source = chosen.source()
  table = dataset.read(@source)
  show(table, kinship.between(tuner.table, table), switches.kept_for(table))
}

// Goes back to the person's own table, as it was.
pub fn open_own(given: Source) {
  table = dataset.read(given)
  if not table.can_be_tuned() { return }
  show_own(given, table, kinship.between(tuner.table, table), switches.kept_for(table))
}

// Makes `given` the person's own table. `table` is what it reads as.
pub fn tune_in(given: Source, table: Dataset) {
  require table.can_be_tuned()

  // It may be an edit or a conversion of the table that it replaces, or of the one that's showing.
  var earlier = List<(Cloud, Kinship)>()
  waiting = switches.kept_for(table)
  var by_ratio = waiting
  if @own is some(own) and own != @source {
    replaced = dataset.read(own)
    if kinship.between(replaced, table) is some(kin) {
      earlier.push((replaced.cloud, kin))
      by_ratio = kin.carry_switches(switches.kept_for(replaced), waiting: waiting)
    }
  }

  with_showing = kinship.between(tuner.table, table)
  if with_showing is some(kin) {
    earlier.push((tuner.table.cloud, kin))

    // The switches that are showing come first, so that the picture stays.
    by_ratio = kin.carry_switches(tuner.by_ratio, waiting: waiting)
  }

  stations.hand_on(earlier, table.cloud)
  show_own(given, table, with_showing, by_ratio)
}

fn show_own(given: Source, table: Dataset, kin: Kinship?, by_ratio: Switches) {
  @saved.set(Saved { own: given, sample: "" })
  @sample = none
  @source = given
  show(table, kin, by_ratio)
}

// `kin` is how the table is related to the one that's showing.
fn show(table: Dataset, kin: Kinship?, by_ratio: Switches) {
  columns = copy tuner.table.columns
  pointing.follow(dot => kin?.follow(dot, tuner.table, table))
  tuner.load(table, kin, by_ratio)
  if kin is none { colors.reset() } else { colors.follow(columns) }
}

// It's none if the page should open on the person's own table.
fn first_sample() -> Sample? {
  if Sample.from_name(@saved.value.sample) is some(last) { return last }
  if @own is some(table) and dataset.read(table).can_be_tuned() { none } else { :shells }
}
