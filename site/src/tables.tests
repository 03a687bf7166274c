import test_tabs { BrowserTab, css }
import ./page_helpers { open_still, text_of }

with test_tabs

fn open_with_saved(text: Str, showing: Str) -> BrowserTab {
  tab = open_still()
  tab.store(:local, "tables", json.encode(Saved {
    own: Source { text, title: "Mine" },
    sample: showing,
  }))

  tab.reload()
  tab
}

test "a saved table that needs a mostly empty column still opens" {
  showing = each("", "cheeses")
  tab = open_with_saved("ID,a,b,c\n1,1,2,3\n2,2,1,4\n" + "3,1,,3\n".repeat(3), showing)
  if showing != "" { tab.click("Mine") }
  expect tab.is_visible("2 dots, 3 rows skipped") and text_of(tab, "ol .name") == "a | b | c"
  expect tab.attribute("Mine", "aria-pressed") == "true"
}

test "a saved table that's left with too few rows opens in the editor" {
  tab = open_with_saved("a,b,c\n1,2,3,\n2,1,4", "")
  tab.click("Mine")
  expect text_of(tab, "#preview") == "It takes 2 complete rows, and this has 1."
  tab.type("Rows and columns", "a,b,c\n1,2,3\n2,1,4")
  tab.click("Tune in")
  expect tab.is_visible("2 dots, 0 rows skipped") and tab.count(css("dialog")) == 0
}
