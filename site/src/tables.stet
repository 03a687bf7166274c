// Which table is open. The person's own is kept in the browser, even while they look at a sample.
import json { Json }
import storage
import ./dataset
import ./samples { Sample }
import ./source { Source }

data Saved { own: Source? = none, sample: Text = "shells" }
Saved is Json

live saved = storage.slot("tables", Saved {})

pub live own = @saved.value.own

// These belong to this tab, which goes on showing its table when another tab opens a different one.
pub var sample: Sample? = first_sample()
pub var source: Source = @sample?.source() else (@own else Sample.shells.source())

pub fn choose_sample(chosen: Sample) {
  @saved.change(it => it.sample = chosen.name)
  @sample = chosen
  @source = chosen.source()
}

pub fn choose_own(given: Source) {
  @saved.set(Saved { own: given, sample: "" })
  @sample = none
  @source = given
}

// It's none if the page should open on the person's own table.
fn first_sample() -> Sample? {
  if Sample.from_name(@saved.value.sample) is some(last) { return last }
  if @own is some(table) and dataset.read(table).can_be_tuned() { none } else { :shells }
}
