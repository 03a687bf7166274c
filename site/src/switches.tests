// The switches beside the dials, and what becomes of them when a table is left, edited or
// converted.
import test_tabs { BrowserTab, css, role, wait }
import ./helpers {
  bell_rows, csv_of, five_shells, lines_of, ribbed_shells, seashells, shells_of_all_ages,
  striped_rows, with_weights,
}
import ./page_helpers {
  cards, dial_settings, edit_to, mend, name_station, open_shells_of_all_ages, open_still,
  paste_table, scores, scramble, seek, settle, station_count, strength, switched_on, text_of,
  tune_to,
}

with test_tabs

const all_five = "Length Width Height Aperture Weight"
const all_but_weight = "Length Width Height Aperture"

fn with_weight_on_line_8(cell: Str) -> List<Text> {
  with_weights((line, weight) => if line == 8 { Text(cell) } else { weight.to_fixed(2) })
}

// In some of these tables, the first press saves more long-tailed views after the curve.
test "by ratio, Seek finds the species that size hid, and earlier stations stay as they were" {
  set_time_limit(120s)
  tab = open_still()
  (seed, at_first) = each((1, 1), (2, 1), (3, 1), (4, 2), (5, 3), (6, 2), (8, 2))
  paste_table(tab, shells_of_all_ages(seed))
  expect tab.is_visible(css("#suggestion")) and switched_on(tab) == ""
  seek(tab)
  expect station_count(tab) == at_first and switched_on(tab) == ""
  (earlier, recipes) = (scores(tab), tab.texts(css(".recipe")))
  expect recipes[at_first - 1].contains("Weight") and not recipes.join(" ").contains("by ratio")
  tab.click("Turn all on")
  expect not tab.is_visible(css("#suggestion"))
  scramble(tab)
  seek(tab)
  expect station_count(tab) == at_first + 1 and 70 <= scores(tab)[0].0 <= 80
  expect text_of(tab, ".tuned .sorts") == "Sorts the dots by Species"
  expect text_of(tab, ".tuned dd").contains("log Width")
  expect text_of(tab, ".tuned .recipe").contains("Width by ratio")
  expect scores(tab)[1..] == earlier and tab.texts(css(".recipe"))[1..] == recipes
}

test "tuning to a station sets its switches, and a flip leaves the dials and the colors" {
  set_time_limit(120s)
  tab = open_shells_of_all_ages()
  before = cards(tab)
  tune_to(tab, "Station 1")
  expect switched_on(tab) == "" and strength(tab) == scores(tab)[1].0
  tune_to(tab, "Station 2")
  expect switched_on(tab) == "Length Width Height Aperture Weight"
  expect strength(tab) == scores(tab)[0].0 and tab.count(css(".tuned")) == 1
  dials = dial_settings(tab)
  for control in ["Weight, by ratio", "Length, by ratio", "Width, by ratio"] {
    tab.click(control)
    settle()
    expect dial_settings(tab) == dials and tab.count(css(".tuned")) == 0
    expect text_of(tab, ".key li") == "Cone | Olive | Whelk"
    expect cards(tab) == before
  }

  tab.click("Turn all on")
  expect tab.count(css(".tuned")) == 1
}

test "a label has the numbers as they were written" {
  tab = open_still()
  paste_table(tab, five_shells)
  tab.click("Length, by ratio")
  tab.click("Weight, by ratio")
  tab.type("Length, across", "90")
  settle()
  for _ in 0..3 { tab.press_in(css("#scope"), "right") }
  expect text_of(tab, ".label dd") == "Whelk | 40 | 5 | 1000"
}

test "a column with zero or less says why it can't, and the button turns on the rest" {
  tab = open_still()
  paste_table(tab, ribbed_shells)
  expect tab.is_disabled("Ribs, by ratio") and not tab.is_disabled("Length, by ratio")
  expect text_of(tab, "li:nth-child(3) .reason") == "Can't be by ratio: line 3 has zero or less."
  expect tab.is_visible(css("#suggestion")) and switched_on(tab) == ""
  tab.click("Turn all on")
  expect switched_on(tab) == "Length Width"
  expect tab.is_visible(role(:img, "5 dots, one for each complete row"))
  tab.click("5 dots, 1 row skipped")
  expect tab.texts(css(".skipped td")).first() == "6"
  tab.click("Close")
  tab.click("Turn all off")
  paste_table(tab, ribbed_shells.replace("100", "99"))
  expect switched_on(tab) == "" and not tab.is_visible(css("#suggestion"))
}

test "with no column that can be by ratio, the button is off too" {
  tab = open_still()
  paste_table(tab, "a,b,Temp\n0,1,12°C\n5,-1,130°C")
  expect tab.is_disabled("Turn all on") and tab.is_disabled("Temp, by ratio")
  expect tab.count(css(".reason")) == 3 and not tab.is_visible(css("#suggestion"))
}

test "the samples have switches, but for degrees, and none suggests them" {
  tab = open_still()
  (sample, count, in_degrees) =
    each(("Seashells", 7, "Hue (°)"), ("Cheeses", 6, "Cave (°C)"), ("Buttons", 6, ""))
  tab.click(sample)
  expect not tab.is_visible(css("#suggestion"))
  rows = text_of(tab, ".count .link")
  tab.click("Turn all on")
  expect tab.count(css("[role=switch]:checked")) == count and text_of(tab, ".count .link") == rows
  if in_degrees.is_empty() { return }
  expect tab.is_disabled("{in_degrees}, by ratio")
  expect text_of(tab, ".reason") == "Can't be by ratio: it has a degree sign."
}

// A lump in static of this size scores under 30.
test "two stripes aren't saved again once the switches are on" {
  set_time_limit(120s)
  tab = open_still()
  paste_table(tab, csv_of("a,b,c,d,e,Banded", striped_rows(each(1, 2))))
  seek(tab)
  tab.click("Turn all on")
  for _ in 0..4 {
    scramble(tab)
    seek(tab)
  }

  expect switched_on(tab) == "a b c d e" and scores(tab).count(((score, _)) => score > 35) == 1
}

test "a flip stops a search where it is, and the same row is still followed" {
  set_time_limit(120s)
  tab = open_still()
  tab.press_in(css("#scope"), "right")
  followed = text_of(tab, ".label")
  tab.click("Seek")
  wait(each(5ms, 600ms, 1500ms))
  tab.click(each("Lip (mm), by ratio", "Turn all on"))
  dials = dial_settings(tab)
  expect tab.is_visible("Seek")
  wait(8s)
  expect station_count(tab) == 0 and dial_settings(tab) == dials
  expect not followed.is_empty() and text_of(tab, ".label") == followed
}

test "a switch is worked from the keyboard, and leaves the other keys and the drift alone" {
  tab = open_still()
  tab.click("Drift")
  tab.focus("Length (mm), up")
  tab.press("tab")
  expect tab.is_focused(role(:switch, "Width (mm), by ratio"))
  tab.press("space")
  expect switched_on(tab) == "Width (mm)" and tab.attribute("Drift", "aria-pressed") == "true"
  tab.press("space")
  tab.press("s")
  expect switched_on(tab) == "" and tab.is_visible("Stop")
}

test "the help says when to use ratios" {
  tab = open_still()
  tab.click("How it works")
  expect tab.has_text(role(:dialog, "How it works"), "size can hide the differences in shape")
}

test "on a phone the switches, the button and the reasons all fit" {
  tab = open_still()
  tab.resize(each(320, 390), 700)
  long = "Greatest_length_from_apex_to_siphonal_canal_in_millimeters"
  text = ribbed_shells.replace("Length", long)
  paste_table(tab, text)
  tab.click("Turn all on")
  paste_table(tab, text.replace("Limpet,10", "Limpet,0"))
  expect not tab.overflows_horizontally(css("html"))
  panel = tab.bounding_box(role(:region, "Dials"))
  parts = [
    ".switched-off",
    ".all button",
    "li:nth-child(1) label",
    "li:nth-child(2) label",
    "#reason-0",
    "#reason-2",
  ]
  for part in parts {
    box = tab.bounding_box(css(part))
    expect panel.x <= box.x and box.x + box.width <= panel.x + panel.width
    expect (part, tab.overflows_horizontally(css(part))) == (part, false)
  }
}

test "the switches outlast a reload, a sample and an edit, and another table has them off" {
  set_time_limit(120s)
  tab = open_shells_of_all_ages()
  (before, scored) = (cards(tab), scores(tab))
  tab.click("Weight, by ratio")
  tab.reload()
  expect switched_on(tab) == all_but_weight and cards(tab) == before
  tab.click("Cheeses")
  expect switched_on(tab) == ""
  tab.click("Your table")
  expect switched_on(tab) == all_but_weight and cards(tab) == before
  edit_to(tab, lines_of(shells_of_all_ages(1)) + ["Whelk,30.00,18.00,12.00,9.00,7.20"])
  expect switched_on(tab) == all_but_weight and station_count(tab) == 2
  for at, (score, _) in scores(tab) { expect (score - scored[at].0).abs() <= 2 }
  tune_to(tab, "Station 2")
  tab.reload()
  expect switched_on(tab) == all_five
  rows = bell_rows(211, 5, 1, _ => false).map(row => row.map(z => 30.0 + z))
  paste_table(tab, csv_of("Length,Width,Height,Aperture,Weight", rows))
  expect switched_on(tab) == "" and station_count(tab) == 0
}

test "a sample keeps its own switches, and gives them to an edit of it" {
  tab = open_still()
  tab.click("Lip (mm), by ratio")
  mend(tab)
  expect switched_on(tab) == "Lip (mm)"
  tab.click("Gloss (%), by ratio")
  tab.click("Seashells")
  expect switched_on(tab) == "Lip (mm)"
  tab.click("Your table")
  expect switched_on(tab) == "Lip (mm) Gloss (%)"
}

test "an edit of your own table gets its switches, though a sample was showing" {
  tab = open_still()
  paste_table(tab, five_shells)
  tab.click("Weight, by ratio")
  tab.click("Cheeses")
  tab.click("Turn all on")
  paste_table(tab, five_shells + "\nOlive,30,6,8")
  expect switched_on(tab) == "Weight"
}

test "a switch stays with its column while another loses its dial, and that one's comes back" {
  tab = open_still()
  lines = lines_of("Same,a,b,c\n7,1,2,3\n7,4,1,5\n7,2,9,1\n8,3,3,3")
  paste_table(tab, lines.join("\n"))
  tab.click("Same, by ratio")
  tab.click("b, by ratio")
  edit_to(tab, lines[..4])
  expect switched_on(tab) == "b"
  edit_to(tab, lines)
  expect switched_on(tab) == "Same b"
}

test "multiplying a column leaves the switches, the view and the stations, even if it's rounded" {
  set_time_limit(120s)
  tab = open_shells_of_all_ages()
  before = (cards(tab), dial_settings(tab), strength(tab))
  (factor, places) = each((0.001, 5), (1.0 / 28.3495, 7))
  edit_to(tab, with_weights((_, weight) => (factor * weight).to_fixed(places)))
  expect (cards(tab), dial_settings(tab), strength(tab)) == before
  expect switched_on(tab) == all_five and tab.count(css(".tuned")) == 1
}

test "an offset in a column that's by ratio has its stations judged again, and a large one ends a search" {
  set_time_limit(120s)
  tab = open_shells_of_all_ages()
  before = scores(tab)
  edit_to(tab, with_weights((_, weight) => (weight + 0.5).to_fixed(2)))
  expect scores(tab)[1] == before[1] and scores(tab)[0].0 != before[0].0
  expect strength(tab) == scores(tab)[0].0

  // From this far off, the logarithm is nearly straight, and the curve of weight swamps the rest.
  tab.click("Seek")
  edit_to(tab, with_weights((_, weight) => (weight + 100.0).to_fixed(2)))
  expect tab.is_visible("Seek") and switched_on(tab) == all_five
  expect scores(tab) == before[1..]
    and text_of(tab, "#hidden").starts_with("1 station isn't shown.")
}

test "an edit that bars a column turns its switch off and says so, and mending it leaves it off" {
  tab = open_still()
  paste_table(tab, shells_of_all_ages(1))
  tab.click("Turn all on")
  edit_to(tab, with_weight_on_line_8(each("0", "-1")))
  expect tab.is_visible("210 dots, 0 rows skipped") and switched_on(tab) == all_but_weight
  expect text_of(tab, ".switched-off") == "Weight is no longer by ratio: line 8 has zero or less."
  if each(true, false) { tab.click("Cheeses") }
  paste_table(tab, shells_of_all_ages(1))
  expect switched_on(tab) == all_but_weight and text_of(tab, ".switched-off, .reason") == ""
  tab.reload()
  expect switched_on(tab) == all_but_weight
}

test "a degree sign in a new name turns a switch off too" {
  tab = open_still()
  paste_table(tab, five_shells)
  tab.click("Turn all on")
  edit_to(tab, lines_of(five_shells.replace("Width", "Width (°)")))
  expect switched_on(tab) == "Length Weight"
  expect text_of(tab, ".switched-off")
    .starts_with("Width (°) is no longer by ratio: it has a degree sign")
  edit_to(tab, lines_of(five_shells))
  expect switched_on(tab) == "Length Weight"
}

test "two tabs seek at once, each with its own switches, and share one list" {
  set_time_limit(120s)
  (first, second) = (open_still(), open_still())
  first.click("Seek")
  second.click("Turn all on")
  second.click("Seek")
  wait(20s)
  expect switched_on(first) == "" and second.is_visible("Turn all off")
  expect cards(first) == cards(second)
  expect first.texts(css(".sorts")).sorted()
    == ["Sorts the dots by Season", "Sorts the dots by Species"]
}

test "stored switches that can't be on are off" {
  tab = open_still()
  tab.store(:local, "switches", `{"by_ratio":{"8-79b0ffd6d773f8cc":[99,6,1,1,-1,0]}}`)
  tab.reload()
  expect switched_on(tab) == "Length (mm) Width (mm)"
}

test "a station whose column is barred is hidden and counted, and returns as it was" {
  set_time_limit(120s)
  tab = open_shells_of_all_ages()
  name_station(tab, "Station 2", "Species")
  before = cards(tab)
  edit_to(tab, with_weight_on_line_8("0"))
  if each(true, false) {
    tab.click("Turn all off")
    tab.click("Turn all on")
    tab.reload()
  }

  expect station_count(tab) == 1 and tab.is_visible("Tune to Station 1")
  expect text_of(tab, "#hidden, #barred")
    == "1 station isn't shown, since it has a column by ratio that can't be. Weight: line 8 has zero or less."
  edit_to(tab, lines_of(shells_of_all_ages(1)))
  expect cards(tab) == before and text_of(tab, "#hidden, #barred") == ""
  expect switched_on(tab) == all_but_weight
  tune_to(tab, "Species")
  expect switched_on(tab) == all_five
}

test "two stations whose column is barred get one message, and return as they were" {
  set_time_limit(120s)
  tab = open_still()
  tab.click("Turn all on")
  seek(tab)
  expect station_count(tab) == 2
  before = cards(tab)
  var lines = lines_of(seashells())
  expect lines[1].contains(",45.8,")
  lines[1] = lines[1].replace(",45.8,", ",0,")
  edit_to(tab, lines)
  expect station_count(tab) == 0
  expect text_of(tab, "#hidden, #barred")
    == "2 stations aren't shown, since each has a column by ratio that can't be. Length (mm): line 2 has zero or less."
  edit_to(tab, lines_of(seashells()))
  expect cards(tab) == before and text_of(tab, "#hidden, #barred") == ""
}
