import random
import test_tabs { BrowserTab, css, open_tab, wait }
import ./helpers { bell_rows, csv_of, with_stripes }
import ./page_helpers {
  open_still, paste_table, scores, scramble, seek, station_count, strength, text_of, tune_to,
}

with test_tabs

// The columns that make at least a tenth of a station, in alphabetical order.
fn main_columns(tab: BrowserTab, station: Int) -> Text {
  var names = List<Text>()
  for line in tab.texts(css("article:nth-of-type({station}) .recipe li")) {
    percent =
      line.cut_last(' ').1?.strip_suffix("%")?.to_int() else panic("a line ends in a percent")
    if percent >= 10 { names.push(line.cut(' ').0) }
  }

  names.sorted().join(" ")
}

test "Seek finds both shapes that are hidden in the shells, and names their columns" {
  set_time_limit(120s)
  tab = open_tab("/")
  tab.set_frame_rate(10)
  at_first = strength(tab)
  tab.click("Seek")
  expect text_of(tab, "#report") == "Hunting for a signal above {at_first}…"
  wait(20s)
  expect text_of(tab, "#report") == "Saved 2 stations."
  expect [main_columns(tab, 1), main_columns(tab, 2)].sorted()
    == ["Gloss Hue Lip Rib", "Length Spire Weight Width"]
  for station in 1..=2 {
    tune_to(tab, "Station {station}")
    expect strength(tab) > 70
    expect text_of(tab, ".tuned .score") == "Signal {strength(tab)}, up from {at_first}"
  }
}

test "from the best view there is, Seek saves nothing and comes back" {
  set_time_limit(120s)
  tab = open_still()
  seek(tab)
  tune_to(tab, "Station 1")
  best = strength(tab)
  seek(tab)
  expect station_count(tab) == 2 and strength(tab) == best
  expect text_of(tab, "#report")
    == "Seek found nothing new above this view's {best}. Scramble to set it a lower bar."
}

test "Stop, a dial, Scramble and Drift each end a search before it saves" {
  set_time_limit(120s)
  tab = open_tab("/")
  tab.set_frame_rate(10)
  tab.click("Seek")
  wait(each(5ms, 1500ms))
  control = each("Stop", "Hue (°), up", "Scramble", "Drift")
  if control.has(',') { tab.type(control, "10") } else { tab.click(control) }
  wait(8s)
  expect station_count(tab) == 0 and tab.is_visible("Seek")
  expect text_of(tab, "#report")
    == "Slide the dials, drag the cloud, or let Seek hunt for clumps and gaps."
}

test "two tabs that seek at once don't save the same station twice" {
  set_time_limit(120s)
  (first, second) = (open_still(), open_still())
  first.click("Seek")
  second.click("Seek")
  wait(20s)
  expect station_count(first) == 2 and station_count(second) == 2
  expect main_columns(first, 1) != main_columns(first, 2)
}

test "a lump in a small table of static is marked as maybe chance, and a real shape isn't" {
  set_time_limit(120s)
  tab = open_still()
  seek(tab)
  expect station_count(tab) == 2 and tab.count(css(".doubt")) == 0
  var rng = random.new(1)
  rows = List.filled_by(25, _ => List.filled_by(5, _ => rng.normal().to_fixed(2)).join(","))
  paste_table(tab, rows.join("\n"))
  seek(tab)
  expect station_count(tab) == 1 and tab.count(css(".doubt")) == 1
}

test "columns that only repeat each other have no stations" {
  set_time_limit(120s)
  tab = open_still()
  paste_table(tab, "a,b,c\n1,2,30\n2,4,60\n3,6,90\n9,18,270")
  seek(tab)
  expect station_count(tab) == 0 and text_of(tab, "#report") == "Seek found no new clumps or gaps."
}

test "while the picture is still following a dial, Seek has to beat what's showing" {
  set_time_limit(120s)
  tab = open_still()
  seek(tab)
  tune_to(tab, "Station 1")
  showing = strength(tab)
  tab.type("Gloss (%), up", "90")
  seek(tab)
  expect station_count(tab) == 2
  expect text_of(tab, "#report")
    == "Seek found nothing new above this view's {showing}. Scramble to set it a lower bar."
}

// Each pair of columns makes three clumps of its own, and columns from two pairs make more.
fn clumpy_rows(pairs: Size) -> List<Text> {
  var rng = random.new(1)
  List.filled_by(200, _ => {
    cells = List.filled_by(pairs, _ => {
      (x, y) = [(0.0, 20.0), (17.0, -10.0), (-17.0, -10.0)][rng.below(3)]
      "{(x + rng.normal()).to_fixed(1)},{(y + rng.normal()).to_fixed(1)}"
    })

    cells.join(",")
  })
}

test "a press saves four stations at most, and the next saves four more" {
  set_time_limit(120s)
  tab = open_still()
  paste_table(tab, clumpy_rows(5).join("\n"))
  seek(tab)
  expect station_count(tab) == 4 and text_of(tab, "#report") == "Saved 4 stations."
  scramble(tab)
  seek(tab)
  expect station_count(tab) == 8
}

test "another table with as many columns ends a search too" {
  set_time_limit(120s)
  tab = open_still()
  tab.click("Seek")
  wait(600ms)
  paste_table(tab, clumpy_rows(4).join("\n"))
  expect tab.is_visible("Seek")
  wait(8s)
  expect station_count(tab) == 0
}

test "dials and recipes name the right columns, after one that never varies" {
  set_time_limit(120s)
  tab = open_still()
  var rng = random.new(2)
  rows = clumpy_rows(1).map(row => "7,{rng.normal().to_fixed(2)},{row}")
  paste_table(tab, "Same,Noise,Length,Width\n" + rows.join("\n"))
  expect text_of(tab, "ol .name") == "Noise | Length | Width"
  seek(tab)
  expect main_columns(tab, 1) == "Length Width"
}

fn seek_from_static(tab: BrowserTab, presses: Int) {
  for _ in 0..presses {
    seek(tab)
    scramble(tab)
  }
}

// A lump in static of this size scores under 30.
test "five presses save two stripes, or two clumps, just once" {
  set_time_limit(120s)
  tab = open_still()
  paste_table(
    tab,
    if each(true, false) {
      csv_of("a,b,c,d,e,Banded", with_stripes(bell_rows(200, 5, 1, _ => false), 1))
    } else {
      csv_of("a,b,c,d,e", bell_rows(200, 5, 1, row => row % 2 == 1))
    },
  )
  seek_from_static(tab, 5)
  expect scores(tab).count(((score, _)) => score > 35) == 1
}

test "each of three gaps shows in some station" {
  set_time_limit(120s)
  tab = open_still()
  rows = with_stripes(with_stripes(with_stripes(bell_rows(200, 3, 1, _ => false), 1), 2), 4)
  paste_table(tab, csv_of("a,b,c,Banded,Ribbed,Spiny", rows))
  seek_from_static(tab, 4)

  // A column that's a whole axis makes half of a picture.
  lines = tab.texts(css(".recipe li"))
  for name in ["Banded", "Ribbed", "Spiny"] {
    expect (name, lines.has("{name} 50%") or lines.has("{name} 49%")) == (name, true)
  }
}

test "one press on each sample saves both of its shapes" {
  set_time_limit(120s)
  tab = open_still()
  (sample, sorted_by) = each(
    ("Seashells", ["Season", "Species"]),
    ("Cheeses", ["Milk", "Rind"]),
    ("Buttons", ["Era", "Material"]),
  )
  tab.click(sample)
  seek(tab)
  expect station_count(tab) == 2
  expect tab.texts(css(".sorts")).sorted() == sorted_by.map(name => "Sorts the dots by {name}")
}
