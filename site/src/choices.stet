// Decides which of a person's choices still apply once the text that they were made for has
// changed.
import ./source { Source }

pub fn carried(from: Source, text: Str) -> Source { Source { ..from, text } }
