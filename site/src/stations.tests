import test_tabs { wait }
import ./page_helpers { cards, name_station, open_still, seek, station_count, switched_on, text_of }

with test_tabs

test "a station keeps its name and its recipe after a reload" {
  set_time_limit(120s)
  tab = open_still()
  seek(tab)
  name_station(tab, "Station 2", " The year ")
  recipes = text_of(tab, ".recipe")
  tab.reload()
  expect tab.value("Name of The year") == "The year" and tab.browser_messages().is_empty()
  expect text_of(tab, ".recipe") == recipes and station_count(tab) == 2
}

// If this name changes, everyone's saved stations are lost.
test "the shells' stations are stored under the name that they've always had" {
  set_time_limit(120s)
  tab = open_still()
  seek(tab)
  expect (tab.stored(:local, "stations") else "").contains("\"8-79b0ffd6d773f8cc\"")
}

test "a blank name is refused" {
  set_time_limit(120s)
  tab = open_still()
  seek(tab)
  name_station(tab, "Station 1", "  ")
  expect tab.value("Name of Station 1") == "Station 1"
}

test "Seek still works when the browser's storage is full" {
  set_time_limit(120s)
  tab = open_still()
  tab.set_storage_full(true)
  seek(tab)
  expect station_count(tab) == 2
}

test "saving one table's stations leaves another's alone" {
  set_time_limit(120s)
  tab = open_still()
  seek(tab)
  shells = text_of(tab, ".recipe")
  tab.click("Cheeses")
  seek(tab)
  cheeses = text_of(tab, ".recipe")
  tab.click("Seashells")
  expect text_of(tab, ".recipe") == shells and station_count(tab) == 2
  tab.click("Cheeses")
  expect text_of(tab, ".recipe") == cheeses and station_count(tab) == 2
}

test "stations from before there were switches open with theirs all off" {
  set_time_limit(120s)
  tab = open_still()
  seek(tab)
  before = cards(tab)
  old_form = (tab.stored(:local, "stations") else "").replace(`,"by_ratio":[]`, "")
  expect old_form.contains("Station 2") and not old_form.contains("by_ratio")
  tab.click("Turn all on")
  tab.store(:local, "stations", old_form)
  tab.reload()
  expect cards(tab) == before and tab.is_visible("Turn all off")
  tab.click("Tune to Station 1")
  expect switched_on(tab) == ""
}

test "opening another table ends a search, and each table has its own stations" {
  set_time_limit(120s)
  tab = open_still()
  seek(tab)
  tab.click("Buttons")
  tab.click("Seek")
  wait(600ms)
  tab.click("Cheeses")
  wait(5s)
  expect station_count(tab) == 0
  tab.click("Seashells")
  expect station_count(tab) == 2
}
