// Opens a table, and hands on to it what belongs to it from the one before.
import ./colors
import ./dataset { Dataset }
import ./kinship { Kinship }
import ./pointing
import ./ratio { Switches }
import ./samples { Sample }
import ./shelves { Earlier, Home }
import ./source { Source }
import ./stations
import ./switches
import ./tables
import ./touch_up
import ./tuner

pub fn open_sample(chosen: Sample) {
  tables.choose_sample(chosen)
  table = dataset.read(tables.source)
  show(table, kinship.between(tuner.table, table), switches.kept_for(table))
}

// Goes back to the person's own table, as it was. Returns false if it needs mending first.
pub fn open_own(own: Source) -> Bool {
  (given, table) = tables.reopened(own) else return false
  show_own(given, table, kinship.between(tuner.table, table), switches.kept_for(table))
  true
}

// Makes `given` the person's own table. `table` is what it reads as.
pub fn tune_in(given: Source, table: Dataset) {
  require table.can_be_tuned()

  // It may be an edit or a conversion of the table that it replaces, or of the one that's showing.
  var earlier = List<Earlier>()
  waiting = switches.kept_for(table)
  var by_ratio = waiting
  if tables.own is some(own) and (tables.sample is not none or own != tables.source) {
    replaced = dataset.read(own)
    if kinship.between(replaced, table) is some(kin) {
      earlier.push(Earlier { home: :own(replaced.cloud.fingerprint()), kin })
      by_ratio = kin.carry_switches(switches.kept_for(replaced), waiting: waiting)
    }
  }

  with_showing = kinship.between(tuner.table, table)
  if with_showing is some(kin) {
    earlier.push(Earlier { home: stations.home, kin })

    // The switches that are showing come first, so that the picture stays.
    by_ratio = kin.carry_switches(tuner.by_ratio, waiting: waiting)
  }

  home = Home.own(table.cloud.fingerprint())
  stations.hand_on(earlier, home)
  touch_up.hand_on_undos(earlier, home)
  show_own(given, table, with_showing, by_ratio)
}

fn show_own(given: Source, table: Dataset, kin: Kinship?, by_ratio: Switches) {
  tables.choose_own(given)
  show(table, kin, by_ratio)
}

// `kin` is how the table is related to the one that's showing.
fn show(table: Dataset, kin: Kinship?, by_ratio: Switches) {
  columns = copy tuner.table.columns
  pointing.follow(dot => kin?.follow(dot, tuner.table, table))
  tuner.load(table, kin, by_ratio)
  if kin is none { colors.reset() } else { colors.follow(columns) }
}
