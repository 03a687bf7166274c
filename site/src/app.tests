import test_tabs { BrowserTab, css, open_tab, role, wait }
import ./page_helpers { open_still, seek, settle, strength }

with test_tabs

fn dials(tab: BrowserTab) -> List<Text> {
  ["Length (mm), across", "Width (mm), across", "Hue (°), up"].map(name => tab.value(name))
}

test "the page opens on static, with a dot for each complete shell" {
  tab = open_tab("/")
  expect tab.is_visible(role(:img, "517 dots, one for each complete row"))
  expect tab.count(css("input[type=range]")) == 16
  expect strength(tab) < 10
}

test "the cloud drifts until a dial is moved" {
  tab = open_tab("/")
  at_first = dials(tab)
  wait(2s)
  expect dials(tab) != at_first
  tab.type("Length (mm), across", "90")
  wait(2s)
  expect dials(tab)[..2] == ["90", "0"]
  expect tab.attribute("Drift", "aria-pressed") == "false"
}

test "the keys work the buttons, but not while someone is typing" {
  set_time_limit(120s)
  tab = open_still()
  tab.press("s")
  expect tab.is_visible("Stop")
  tab.press("s")
  tab.press("d")
  tab.press("m")
  expect tab.is_visible("Seek")
  expect tab.attribute("Drift", "aria-pressed") == "true"
    and tab.attribute("Sound", "aria-pressed") == "true"
  tab.click("Sound")
  expect tab.attribute("Sound", "aria-pressed") == "false"
  tab.click("Paste a table")
  tab.type("Title", "s")
  tab.click("Cancel")
  expect tab.is_visible("Seek")
  tab.click("How it works")
  expect tab.is_visible(role(:dialog, "How it works"))
}

test "on a phone nothing overflows, and the screen stays in sight beside the last dial" {
  tab = open_still()
  tab.resize(360, 700)
  expect not tab.overflows_horizontally(css("html"))
  tab.type("Gloss (%), up", "40")
  (screen, dial) = (tab.bounding_box(css("#scope")), tab.bounding_box("Gloss (%), up"))
  expect screen.y >= 0.0 and screen.y + screen.height <= dial.y <= 700.0
}

test "clicking, typing and reloading at random breaks nothing" {
  set_time_limit(120s)
  tab = open_still()
  tab.run_random_steps(80)
}

test "the picture follows a dial through the angles in between" {
  set_time_limit(120s)
  tab = open_still()
  seek(tab)
  tab.set_frame_rate(60)
  tab.type("Width (mm), up", "40")
  var readings: List<Int> = [strength(tab)]
  for _ in 0..30 {
    wait(17ms)
    readings.push(strength(tab))
  }

  settle()
  expect readings[0] - readings[30] > 30 and readings[30] == strength(tab)
  for i in 1..readings.size { expect 0 <= readings[i - 1] - readings[i] < 25 }
}

test "the cloud doesn't jump when a hidden tab comes back" {
  tab = open_tab("/")
  wait(100ms)
  tab.hide()
  before = dials(tab)
  wait(10s)
  tab.show()
  wait(100ms)
  for i, dial in dials(tab) {
    expect ((dial.to_int() else 999) - (before[i].to_int() else 0)).abs() <= 2
  }
}

test "what's typed in any field isn't lost to Escape or a reload without a question" {
  set_time_limit(120s)
  tab = open_still()
  field = each("Rows and columns", "Title", "Name of Station 1")
  if field == "Name of Station 1" { seek(tab) } else { tab.click("Edit") }
  tab.type(field, "Whelks")
  if each(true, false) {
    tab.reload()
    expect tab.browser_messages() == ["Leave site?"]
  } else {
    tab.press("escape")
    if tab.is_visible("Keep editing") { tab.click("Keep editing") }
    expect tab.value(field) == "Whelks"
  }
}

test "nothing is asked where there's nothing to lose" {
  tab = open_still()
  tab.click("Edit")
  tab.type("Title", "Mine")
  tab.click(each("Tune in", "Cancel"))
  tab.click("Edit")
  if each(true, false) { tab.reload() } else { tab.press("escape") }
  expect tab.count(css("dialog")) == 0 and tab.browser_messages().is_empty()
}
