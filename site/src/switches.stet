// Each table's switches, which are kept in the browser as its stations are.
import json { Json }
import storage
import ./dataset { Dataset }
import ./ratio { Switches }

// Under each plain cloud's fingerprint. A table with every switch off is left out.
data Settings { by_ratio: Map<Text, Switches> = Map() }
Settings is Json

live settings = storage.slot("switches", Settings {})

pub fn kept_for(table: Dataset) -> Switches {
  if @settings.value.by_ratio.is_empty() { return [] }
  stored = @settings.value.by_ratio.get(table.cloud.fingerprint()) else return []
  table.all_by_ratio().filter(dial => stored.has(dial))
}

pub fn keep(fingerprint: Text, by_ratio: Switches) {
  if by_ratio == (@settings.value.by_ratio.get(fingerprint) else []) { return }
  @settings.change(it => if by_ratio.is_empty() {
    _ = it.by_ratio.swap_remove(fingerprint)
  } else {
    it.by_ratio[fingerprint] = copy by_ratio
  })
}
