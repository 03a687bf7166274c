// What stays on the page when a column is converted to another unit.
import random
import test_tabs { BrowserTab, css }
import ./helpers { seashells }
import ./page_helpers {
  dial_settings, name_station, open_still, paste_table, seek, station_count, text_of,
}

with test_tabs

// The shells, with their lengths in kilometers.
fn shells_in_kilometers() -> Text {
  lines = seashells().lines().map(line => {
    var cells = line.split(',').list().map(cell => Text(cell))
    cells[3] = if cells[3] == "Length (mm)" { "Length (km)" } else { "{cells[3]}e-6" }
    cells.join(",")
  })

  lines.join("\n")
}

// Divides a column of a CSV table, and rounds the results as a spreadsheet does.
fn divided(text: Str, column: Int, divisor: F64, places: Int) -> Text {
  lines = text.lines().map(line => {
    var cells = line.split(',').list().map(cell => Text(cell))
    if cells[column].to_float() is some(value) {
      cells[column] = (value / divisor).to_fixed(places)
    }

    cells.join(",")
  })

  lines.join("\n")
}

test "changing a column's unit leaves the view and the stations as they were" {
  set_time_limit(120s)
  tab = open_still()
  seek(tab)
  (dials, signal) = (dial_settings(tab), text_of(tab, "#strength"))
  paste_table(tab, shells_in_kilometers())
  expect tab.is_visible("Length (km), across")
  expect dial_settings(tab) == dials
    and text_of(tab, "#strength") == signal
    and station_count(tab) == 2
}

test "millimeters to inches, which has to be rounded, leaves the view and the stations" {
  set_time_limit(120s)
  tab = open_still()
  seek(tab)
  dials = dial_settings(tab)
  paste_table(tab, divided(seashells(), 3, 25.4, 3))
  expect station_count(tab) == 2 and dial_settings(tab) == dials
}

// All that a person has set up on the page.
fn setup_of(tab: BrowserTab) -> List<Text> {
  dial_settings(tab) + tab.texts(css(".key li, .label h2, .recipe")) + [tab.value("Color by")]
}

test "one rounded conversion after another leaves all that a person has set up" {
  set_time_limit(120s)
  tab = open_still()
  seek(tab)
  tab.type("Color by", "By Species")
  width = tab.bounding_box(css("#scope")).width
  tab.point_at(css("#scope"), 0.5 * width, 0.14 * width)
  tab.pointer_down()
  tab.pointer_up()
  tab.hover("Seek")
  expect station_count(tab) == 2 and tab.count(css(".label")) == 1
  before = setup_of(tab)
  var rng = random.new(1), text = seashells()
  for column in 3..11 {
    text = divided(text, column, 0.3 + 30.0 * rng.float(), 3 + rng.below(12))
    tab.paste(css("main"), text)
    tab.click("Tune in")
    expect setup_of(tab) == before
  }

  tab.reload()
  expect station_count(tab) == 2
}

test "your table keeps its stations in a new unit, though a sample was showing, and on the way back" {
  set_time_limit(120s)
  tab = open_still()
  millimeters = seashells().replace("smudged", "20")
  paste_table(tab, millimeters)
  seek(tab)
  tab.click("Cheeses")
  paste_table(tab, divided(millimeters, 3, 25.4, 2))
  expect station_count(tab) == 2
  name_station(tab, "Station 1", "Kinds")
  paste_table(tab, millimeters)
  expect station_count(tab) == 2 and tab.is_visible("Tune to Kinds")
}

test "converting a sample again doesn't undo the names that your copy's stations were given" {
  set_time_limit(120s)
  tab = open_still()
  seek(tab)
  inches = divided(seashells(), 3, 25.4, 3)
  paste_table(tab, inches)
  name_station(tab, "Station 1", "Kinds")
  tab.click("Seashells")
  paste_table(tab, inches + "\n")
  expect station_count(tab) == 2 and tab.is_visible("Tune to Kinds")
}

test "Seek finds the very same stations in any unit" {
  set_time_limit(120s)
  var results = List<Text>()
  for browser, text in [seashells(), shells_in_kilometers()] {
    tab = open_still(browser: "browser {browser}")
    paste_table(tab, text)
    seek(tab)
    results.push(text_of(tab, "article").replace("(km)", "(mm)") + dial_settings(tab).join(" "))
  }

  expect results[0] == results[1]
}
