// What stays on the page when a table is edited.
import random
import test_tabs { BrowserTab, css }
import ./helpers { bell_rows, csv_of, lines_of, mended_seashells, planted_rows, seashells }
import ./page_helpers {
  dial_settings, edit_to, mend, name_station, open_still, paste_table, plot, scores, scramble, seek,
  settle, shown_names, station_count, strength, text_of, tune_to,
}

with test_tabs

test "the view, the colors and the stations outlast mending, deleting, adding and sorting" {
  set_time_limit(120s)
  tab = open_still()
  seek(tab)
  name_station(tab, "Station 1", "Species")
  tab.type("Color by", "By Season")
  setup = dial_settings(tab) + tab.texts(css(".key li, .recipe"))
  mended = lines_of(mended_seashells())
  fewer = mended[..1] + mended[2..]
  more = fewer + ["Shell 521,Whelk,Spring,44.0,28.0,15.0,11.00,1.90,2.60,38.0,52.0"]
  sorted = more[..1] + more[1..].sorted_by(line => Text(line.split(',').list()[3]))
  for (lines, dots) in [(mended, 518), (fewer, 517), (more, 518), (sorted, 518)] {
    edit_to(tab, lines)
    expect tab.is_visible("{dots} dots, 2 rows skipped")
    expect station_count(tab) == 2 and tab.is_visible("Tune to Species")
    expect dial_settings(tab) + tab.texts(css(".key li, .recipe")) == setup
  }

  tab.reload()
  expect station_count(tab) == 2 and tab.is_visible("Tune to Species")
  paste_table(tab, csv_of("a,b,c,d,e,f,g,h", bell_rows(518, 8, 1, _ => false)))
  expect station_count(tab) == 0 and text_of(tab, "#hidden") == ""
}

// The header, 120 small rows and 80 large ones.
fn two_kinds() -> List<Text> {
  lines_of(csv_of("a,b,c,d,e", bell_rows(200, 5, 1, row => row >= 120)))
}

test "a station is judged again without its rows, and is as it was when they're put back" {
  set_time_limit(120s)
  (tab, lines) = (open_still(), two_kinds())
  paste_table(tab, lines.join("\n"))
  seek(tab)
  before = scores(tab)
  expect before.size == 1 and before[0].0 > 45
  edit_to(tab, lines[..121])
  expect station_count(tab) + hidden_count(tab) == 1
  expect scores(tab).all(((score, start)) => start < score < 20)
  edit_to(tab, lines)
  expect scores(tab) == before and text_of(tab, "#hidden") == ""
  edit_to(tab, lines[..1] + lines[121..])
  expect station_count(tab) == 0 and text_of(tab, "#hidden") == ""
}

// Each row has a name, a ring in two columns, and haze in two. Only the last 80 are banded, so
// without them that column never varies and has no dial.
fn specimens() -> List<Text> {
  rows = planted_rows(count: 200)
  List.filled_by(rows.size, at => {
    cells = (rows[at][..2] + rows[at][4..]).map(value => value.to_fixed(2))
    "No {at},{if at >= 120 { 1 } else { 0 }},{cells.join(",")}"
  })
}

const specimen_names = "Name,Banded,x,y,a,b"

// Station 1 is the bands, which had to beat the ring. Station 2 had only static to beat.
fn open_specimens() -> BrowserTab {
  tab = open_still()
  paste_table(tab, specimen_names + "\n" + specimens().join("\n"))
  plot(tab, "x", "y")
  seek(tab)
  scramble(tab)
  seek(tab)
  expect station_count(tab) == 2
  tab
}

fn hidden_count(tab: BrowserTab) -> Int { text_of(tab, "#hidden").cut(' ').0.to_int() else 0 }

fn followed_row(tab: BrowserTab) -> Text { tab.texts(css(".label dd")).join(",") }

type Change =
  | drop_banded
  | drop
  | drop_followed
  | mend_followed
  | add
  | shuffle
  | put_back
  | rename
  | forget

// Each run makes every kind of change, in its own order.
test "after any edits, each station is shown or counted, and a followed dot keeps to its row" {
  set_time_limit(120s)
  tab = open_specimens()
  tab.press_in(css("#scope"), "right")
  var rows = specimens(), names = shown_names(tab), followed = followed_row(tab)
  at_first = scores(tab)
  var rng = random.new(each(0..6)), changes: List<Change> = Change.all
  rng.shuffle(edit changes)
  for step, change in changes + [:put_back] {
    line = rng.below(rows.size)
    match change {
      :drop_banded => rows.retain(row => row.split(',').list()[1] == "0")
      :drop => _ = rows.remove(line)
      :drop_followed => rows.retain(row => row != followed)
      :mend_followed =>
        rows = rows.map(row => if row == followed { "{row.cut_last(',').0},5" } else { row })
      :add => rows.insert(line, "New,0,1.00,0.00,0.50,-1.00")
      :shuffle => rng.shuffle(edit rows)
      :put_back => rows = specimens()
      :rename => if shown_names(tab).first() is some(name) {
        name_station(tab, name, "Mine {step}")
        names = names.map(each => if each == name { "Mine {step}" } else { each })
      }
      :forget => if shown_names(tab).first() is some(name) {
        tab.click("Forget {name}")
        names.retain(each => each != name)
      }
    }

    edit_to(tab, [Text(specimen_names)] + rows)
    if not rows.has(followed) { followed = "" }
    expect followed_row(tab) == followed
    expect station_count(tab) + hidden_count(tab) == names.size
    expect shown_names(tab).all(name => names.has(name))
    for at, name in shown_names(tab) {
      tune_to(tab, name)
      expect scores(tab)[at].1 < scores(tab)[at].0 == strength(tab)
    }
  }

  expect shown_names(tab) == names and scores(tab).all(pair => at_first.has(pair))
}

test "a station that no longer beats its start is counted, even after a reload and other work" {
  set_time_limit(120s)
  tab = open_specimens()
  at_first = scores(tab)
  edit_to(tab, [Text(specimen_names)] + specimens()[..120])
  name_station(tab, "Station 2", "Rim")
  tab.reload()
  expect shown_names(tab) == ["Rim"]
  expect text_of(tab, "#hidden")
    == "1 station isn't shown. On these rows, it no longer beats its starting view, or is too like another."
  edit_to(tab, [Text(specimen_names)] + specimens())
  expect shown_names(tab) == ["Rim", "Station 1"] and scores(tab) == at_first
}

test "an edit of your own table gets its stations, though a sample was showing" {
  set_time_limit(120s)
  tab = open_specimens()
  tab.click("Cheeses")
  paste_table(tab, specimen_names + "\n" + specimens()[1..].reversed().join("\n"))
  expect station_count(tab) == 2
}

test "mending a sample the same way twice brings the stations that it has gained" {
  set_time_limit(120s)
  tab = open_still()
  mend(tab)
  tab.click("Seashells")
  seek(tab)
  mend(tab)
  expect station_count(tab) == 2
}

test "Undo brings a station back to a table that has been edited meanwhile" {
  set_time_limit(120s)
  tab = open_specimens()
  tab.click("Forget Station 1")
  edit_to(tab, [Text(specimen_names)] + specimens().reversed())
  tab.click("Undo")
  expect shown_names(tab) == ["Station 1", "Station 2"]
}

// The sample and its mended copy have each been searched, so their stations are alike.
test "forgetting a station shows one that it hid, and Undo hides that again" {
  set_time_limit(120s)
  tab = open_still()
  mend(tab)
  scramble(tab)
  seek(tab)
  name_station(tab, "Station 1", "Mine")
  tab.click("Seashells")
  scramble(tab)
  seek(tab)
  mend(tab)
  expect text_of(tab, "#hidden").starts_with("2 stations aren't shown.")
  tab.click("Forget Mine")
  expect station_count(tab) == 2 and hidden_count(tab) == 1
  tab.click("Undo")
  expect tab.is_visible("Tune to Mine") and hidden_count(tab) == 2
}

test "the colors stay with their column when another is put before it" {
  tab = open_still()
  tab.type("Color by", "By Season")
  lines = lines_of(seashells())
  edit_to(tab, ["Beach,{lines[0]}"] + lines[1..].reversed().map(line => "North,{line}"))
  expect text_of(tab, ".key li") == "Autumn | Spring | Summer | Winter"
}

test "an edit ends a search, and one in another tab loses none of its stations" {
  set_time_limit(120s)
  (first, second) = (open_specimens(), open_still())
  first.click("Seek")
  second.click("Seek")
  edit_to(first, [Text(specimen_names)] + specimens()[..120])
  expect first.is_visible("Seek")
  settle()
  expect station_count(first) + hidden_count(first) == 2
  expect shown_names(second).has("Station 1") and shown_names(second).has("Station 2")
}
