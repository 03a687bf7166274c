// What stays on the page when a table is edited.
import test_tabs { BrowserTab, css }
import ./helpers { bell_rows, csv_of }
import ./page_helpers {
  dial_settings, open_still, paste_table, scores, seek, station_count, text_of,
}
import ./samples { Sample }

with test_tabs

fn edit_to(tab: BrowserTab, lines: [Text]) {
  tab.click("Edit")
  tab.press_in("Rows and columns", "ctrl+a")
  tab.paste("Rows and columns", lines.join("\n"))
  tab.click("Tune in")
}

fn lines_of(text: Str) -> List<Text> { text.lines().map(line => Text(line)) }

fn name_station(tab: BrowserTab, old_name: Str, name: Str) {
  tab.type("Name of {old_name}", name)
  tab.press("enter")
}

test "the view, the colors and the stations outlast mending, deleting, adding and sorting" {
  set_time_limit(120s)
  tab = open_still()
  seek(tab)
  name_station(tab, "Station 1", "Species")
  tab.type("Color by", "By Season")
  setup = dial_settings(tab) + tab.texts(css(".key li, .recipe"))
  mended = lines_of(Sample.shells.source().text.replace("smudged", "40.0"))
  fewer = mended[..1] + mended[2..]
  more = fewer + ["Shell 521,Whelk,Spring,44.0,28.0,15.0,11.00,1.90,2.60,38.0,52.0"]
  sorted = more[..1] + more[1..].sorted_by(line => Text(line.split(',').list()[3]))
  for (lines, dots) in [(mended, 518), (fewer, 517), (more, 518), (sorted, 518)] {
    edit_to(tab, lines)
    expect tab.is_visible("{dots} dots, 2 rows skipped")
    expect station_count(tab) == 2 and tab.is_visible("Tune to Species")
    expect dial_settings(tab) + tab.texts(css(".key li, .recipe")) == setup
  }

  tab.reload()
  expect station_count(tab) == 2 and tab.is_visible("Tune to Species")
  paste_table(tab, csv_of("a,b,c,d,e,f,g,h", bell_rows(518, 8, 1, _ => false)))
  expect station_count(tab) == 0 and text_of(tab, "#hidden") == ""
}

// The header, 120 small rows and 80 large ones.
fn two_kinds() -> List<Text> {
  lines_of(csv_of("a,b,c,d,e", bell_rows(200, 5, 1, row => row >= 120)))
}

test "a station is judged again without its rows, and is as it was when they're put back" {
  set_time_limit(120s)
  (tab, lines) = (open_still(), two_kinds())
  paste_table(tab, lines.join("\n"))
  seek(tab)
  before = scores(tab)
  expect before.size == 1 and before[0].0 > 45
  edit_to(tab, lines[..121])
  if scores(tab) is [(score, start)] {
    expect start < score < 20 and text_of(tab, "#hidden") == ""
  } else {
    expect text_of(tab, "#hidden").starts_with("1 station isn't shown.")
  }

  edit_to(tab, lines)
  expect scores(tab) == before and text_of(tab, "#hidden") == ""
  edit_to(tab, lines[..1] + lines[121..])
  expect station_count(tab) == 0 and text_of(tab, "#hidden") == ""
}
