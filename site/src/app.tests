import test_tabs { css, open_tab, role, wait }
import ./page_helpers { open_still, paste_table, scores, seek, strength, text_of }

with test_tabs

test "the page opens on static, with a dot for each complete shell" {
  tab = open_tab("/")
  expect tab.is_visible(role(:img, "517 dots, one for each complete row"))
  expect tab.count(css("input[type=range]")) == 16
  expect strength(tab) < 10
}

const readme_table = """
  Kind,Length,Width,Height,Ribs
  Whelk,34,20,13,12
  Cockle,38,29,16,25
  Limpet,50,33,25,25
  Whelk,30,18,12,29
  Cockle,54,38,21,18
  Limpet,53,35,26,13
  Whelk,58,35,23,30
  Cockle,47,35,19,31
  Limpet,36,25,19,26
  Whelk,37,22,14,27
  Cockle,37,28,15,34
  Limpet,44,30,22,23
  Whelk,56,34,22,13
  Cockle,35,27,14,19
  Limpet,33,23,18,32
  Whelk,46,28,18,36
  Cockle,59,41,23,28
  Limpet,58,37,28,22
  """

// The cloud drifts until Seek is pressed, so the starting view depends on the wait.
test "Seek shows what README.md says it does for the table there" {
  set_time_limit(120s)
  tab = open_still()
  paste_table(tab, readme_table)
  expect tab.is_visible("18 dots, 0 rows skipped")
  wait(each(0s, 3s, 11s))
  seek(tab)
  expect text_of(tab, "#report") == "Saved 1 station." and scores(tab)[0].0 == 64
  expect text_of(tab, ".sorts, .doubt") == "Sorts the dots by Kind"
  expect text_of(tab, ".recipe li") == "Height 36% | Width 34% | Length 30%"
  expect text_of(tab, ".key li") == "Cockle | Limpet | Whelk"
}

test "the keys work the buttons, but not while someone is typing" {
  set_time_limit(120s)
  tab = open_still()
  tab.press("s")
  expect tab.is_visible("Stop")
  tab.press("s")
  tab.press("d")
  tab.press("m")
  expect tab.is_visible("Seek")
  expect tab.attribute("Drift", "aria-pressed") == "true"
    and tab.attribute("Sound", "aria-pressed") == "true"
  tab.click("Sound")
  expect tab.attribute("Sound", "aria-pressed") == "false"
  tab.click("Paste a table")
  tab.type("Title", "s")
  tab.click("Cancel")
  expect tab.is_visible("Seek")
  tab.click("How it works")
  expect tab.is_visible(role(:dialog, "How it works"))
}

test "on a phone nothing overflows, and the screen stays in sight beside the last dial" {
  tab = open_still()
  tab.resize(360, 700)
  expect not tab.overflows_horizontally(css("html"))
  tab.type("Gloss (%), up", "40")
  (screen, dial) = (tab.bounding_box(css("#scope")), tab.bounding_box("Gloss (%), up"))
  expect screen.y >= 0.0 and screen.y + screen.height <= dial.y <= 700.0
}

test "clicking, typing and reloading at random breaks nothing" {
  set_time_limit(120s)
  tab = open_still()
  tab.run_random_steps(80)
}

test "what's typed in any field isn't lost to Escape or a reload without a question" {
  set_time_limit(120s)
  tab = open_still()
  field = each("Rows and columns", "Title", "Name of Station 1")
  if field == "Name of Station 1" { seek(tab) } else { tab.click("Edit") }
  tab.type(field, "Whelks")
  if each(true, false) {
    tab.reload()
    expect tab.browser_messages() == ["Leave site?"]
  } else {
    tab.press("escape")
    if tab.is_visible("Keep editing") { tab.click("Keep editing") }
    expect tab.value(field) == "Whelks"
  }
}

test "nothing is asked where there's nothing to lose" {
  tab = open_still()
  tab.click("Edit")
  tab.type("Title", "Mine")
  tab.click(each("Tune in", "Cancel"))
  tab.click("Edit")
  if each(true, false) { tab.reload() } else { tab.press("escape") }
  expect tab.count(css("dialog")) == 0 and tab.browser_messages().is_empty()
}
