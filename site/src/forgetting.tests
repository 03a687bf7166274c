// Forgetting a station on a sample leaves the person's own table alone.
import test_tabs { BrowserTab, css }
import ./helpers { five_shells }
import ./page_helpers {
  edit_to, lines_of, name_station, nudge, open_still, paste_table, seek, shown_names, text_of,
  tune_to,
}
import ./samples { Sample }

with test_tabs

fn shells() -> Text { Sample.shells.source().text }

fn mended() -> Text { shells().replace("smudged", "40.0") }

fn cards(tab: BrowserTab) -> Text { text_of(tab, ".about, .recipe") }

fn touch_up_as_kinds(tab: BrowserTab) {
  name_station(tab, "Station 1", "Kinds")
  tune_to(tab, "Kinds")
  nudge(tab)
  tab.click("Keep this view as Kinds")
}

test "a station that was forgotten on a sample is still on your edit of it, when that comes back" {
  set_time_limit(120s)
  tab = open_still()
  seek(tab)
  edit_to(tab, lines_of(mended()))
  for label in ["Seashells", "Forget Station 1", "Your table"] { tab.click(label) }
  touch_up_as_kinds(tab)
  kept = cards(tab)
  paste_table(tab, five_shells)
  tab.click("Seashells")
  paste_table(tab, mended())
  expect shown_names(tab).sorted() == ["Kinds", "Station 2"]
  expect tab.texts(css(".about, .recipe")).all(part => kept.contains(part))
  tab.click("Seashells")
  expect shown_names(tab) == ["Station 2"]
}

test "a sample and an edit of only its words each have their own stations" {
  set_time_limit(120s)
  tab = open_still()
  seek(tab)
  edit_to(tab, lines_of(shells().replace("Whelk", "Buccinum")))
  touch_up_as_kinds(tab)
  kept = cards(tab)
  tab.click("Seashells")
  expect shown_names(tab) == ["Station 2", "Station 1"]
  for label in ["Forget Station 1", "Your table"] { tab.click(label) }
  expect shown_names(tab) == ["Station 2", "Kinds"] and cards(tab) == kept
}
