import test_tabs { BrowserTab, css, open_tab, wait }
import ./page_helpers { open_still, seek, settle, station_count, strength, text_of }

with test_tabs

// The columns that make at least a tenth of a station, in alphabetical order.
fn main_columns(tab: BrowserTab, station: Int) -> Text {
  var names = List<Text>()
  for line in tab.texts(css("article:nth-of-type({station}) .recipe li")) {
    percent =
      line.cut_last(' ').1?.strip_suffix("%")?.to_int() else panic("a line ends in a percent")
    if percent >= 10 { names.push(line.cut(' ').0) }
  }

  names.sorted().join(" ")
}

test "Seek finds both shapes that are hidden in the shells, and names their columns" {
  tab = open_tab("/")
  tab.set_frame_rate(10)
  at_first = strength(tab)
  tab.click("Seek")
  expect text_of(tab, "#report") == "Hunting for a signal above {at_first}…"
  wait(20s)
  expect text_of(tab, "#report") == "Saved 2 stations."
  expect [main_columns(tab, 1), main_columns(tab, 2)].sorted()
    == ["Gloss Hue Lip Rib", "Length Spire Weight Width"]
  for station in 1..=2 {
    tab.click("Tune to Station {station}")
    settle()
    expect strength(tab) > 70
    expect text_of(tab, ".tuned .score") == "Signal {strength(tab)}, up from {at_first}"
  }
}

test "from the best view there is, Seek saves nothing and comes back" {
  tab = open_still()
  seek(tab)
  tab.click("Tune to Station 1")
  settle()
  best = strength(tab)
  seek(tab)
  expect station_count(tab) == 2 and strength(tab) == best
  expect text_of(tab, "#report")
    == "Seek found nothing new above this view's {best}. Scramble to set it a lower bar."
}

test "Stop, a dial, Scramble and Drift each end a search before it saves" {
  set_time_limit(120s)
  tab = open_tab("/")
  tab.set_frame_rate(10)
  tab.click("Seek")
  wait(each(5ms, 1500ms))
  control = each("Stop", "Hue (°), up", "Scramble", "Drift")
  if control.has(',') { tab.type(control, "10") } else { tab.click(control) }
  wait(8s)
  expect station_count(tab) == 0 and tab.is_visible("Seek")
  expect text_of(tab, "#report")
    == "Slide the dials, drag the cloud, or let Seek hunt for clumps and gaps."
}

test "two tabs that seek at once don't save the same station twice" {
  (first, second) = (open_still(), open_still())
  first.click("Seek")
  second.click("Seek")
  wait(20s)
  expect station_count(first) == 2 and station_count(second) == 2
  expect main_columns(first, 1) != main_columns(first, 2)
}
