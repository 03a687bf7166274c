// What a person gives the page: some text, and any choices that they've made about how to read it.
// What they haven't chosen is guessed.
import json { Json }

pub data Source {
  text: Text,
  title: Text = "",
  has_header: Bool? = none,
  // Whether to measure the column at each position.
  measured: Map<Int, Bool> = Map(),
}

pub Source is Json
