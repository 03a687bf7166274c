import test_tabs { BrowserTab, open_tab, wait }
import ./page_helpers { open_still, seek, settle, strength }

with test_tabs

fn dials(tab: BrowserTab) -> List<Text> {
  ["Length (mm), across", "Width (mm), across", "Hue (°), up"].map(name => tab.value(name))
}

test "the cloud drifts until a dial is moved" {
  tab = open_tab("/")
  at_first = dials(tab)
  wait(2s)
  expect dials(tab) != at_first
  tab.type("Length (mm), across", "90")
  wait(2s)
  expect dials(tab)[..2] == ["90", "0"]
  expect tab.attribute("Drift", "aria-pressed") == "false"
}

test "the picture follows a dial through the angles in between" {
  set_time_limit(120s)
  tab = open_still()
  seek(tab)
  tab.set_frame_rate(60)
  tab.type("Width (mm), up", "40")
  var readings: List<Int> = [strength(tab)]
  for _ in 0..30 {
    wait(17ms)
    readings.push(strength(tab))
  }

  settle()
  expect readings[0] - readings[30] > 30 and readings[30] == strength(tab)
  for i in 1..readings.size { expect 0 <= readings[i - 1] - readings[i] < 25 }
}

test "the cloud doesn't jump when a hidden tab comes back" {
  tab = open_tab("/")
  wait(100ms)
  tab.hide()
  before = dials(tab)
  wait(10s)
  tab.show()
  wait(100ms)
  for i, dial in dials(tab) {
    expect ((dial.to_int() else 999) - (before[i].to_int() else 0)).abs() <= 2
  }
}
