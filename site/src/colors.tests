import test_tabs { css }
import ./page_helpers { open_still, seek, settle, text_of }

with test_tabs

test "color comes in with a station, by the column that it sorts, and goes with it" {
  set_time_limit(120s)
  tab = open_still()
  expect text_of(tab, ".key li") == ""
  seek(tab)
  expect text_of(tab, ".sorts") == "Sorts the dots by Season | Sorts the dots by Species"
  expect text_of(tab, ".key li") == "Autumn | Spring | Summer | Winter"
  tab.click("Tune to Station 1")
  settle()
  expect text_of(tab, ".key li") == "Cockle | Cowrie | Limpet | Periwinkle | Whelk"
  tab.click("Scramble")
  settle()
  expect text_of(tab, ".key li") == ""
}

test "a chosen color stays on in static, but not into another table" {
  tab = open_still()
  tab.type("Color by", "By Season")
  expect text_of(tab, ".key li") == "Autumn | Spring | Summer | Winter"
  tab.click("Cheeses")
  expect text_of(tab, ".key li") == "" and tab.value("Color by") == "0"
}
