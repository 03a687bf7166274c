// What a person gives the page: some text, and any choices that they've made about how to read it.
// What they haven't chosen is guessed.
import json { Json }
import ./column

pub data Source {
  text: Text,
  title: Text = "",
  has_header: Bool? = none,
  // Whether to measure the column at each position.
  measured: Map<Int, Bool> = Map(),
}

pub Source is Json

// Serial numbers start out unmeasured, and so does a column that would cost most rows their dots. R
// and pandas write their serial numbers first, under an empty name.
pub fn Source.measures(self, position: Int, header: Str?, is_sparse: Bool = false) -> Bool {
  is_serial =
    header is some(name) and (column.is_serial_number(name) or (position == 0 and name.is_empty()))
  @measured.get(position) else (not is_serial and not is_sparse)
}
