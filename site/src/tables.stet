// Which table is open. The person's own is kept in the browser, even while they look at a sample.
import json { Json }
import storage
import ./dataset { Dataset }
import ./samples { Sample }
import ./source { Source }

data Saved { own: Source? = none, sample: Text = "shells" }
Saved is Json

live saved = storage.slot("tables", Saved {})

pub live own = @saved.value.own

var first_own = own_to_open()

// These belong to this tab, which goes on showing its table when another tab opens a different one.
pub var sample: Sample? = if @first_own is none {
  Sample.from_name(@saved.value.sample) else :shells
} else {
  none
}

pub var source: Source = @first_own else (@sample else :shells).source()

pub fn choose_sample(chosen: Sample) {
  @saved.change(it => it.sample = chosen.name)
  @sample = chosen
  @source = chosen.source()
}

pub fn choose_own(given: Source) {
  @saved.set(Saved { own: given, sample: "" })
  @sample = none
  @source = given
}

// A saved table, with what it reads as. It's none if it can no longer be tuned.
pub fn reopened(given: Source) -> (Source, Dataset)? {
  table = dataset.read(given)
  if table.can_be_tuned() { return (given, table) }

  // It may have been saved when columns that are mostly empty started out measured.
  var ticked = given
  for column in table.columns {
    if column.role is :mostly_empty { ticked.measured[column.position] = true }
  }

  as_it_was = dataset.read(ticked)
  if as_it_was.can_be_tuned() { (ticked, as_it_was) } else { none }
}

// It's none if the page should open on a sample.
fn own_to_open() -> Source? {
  if Sample.from_name(@saved.value.sample) is not none { return none }
  (try reopened(try @own)).0
}

// A var's first value can't save the ticks that it needed.
task keep_first_ticks {
  if @first_own is some(given) and given != @own { choose_own(given) }
}
