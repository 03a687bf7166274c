// What becomes of the switches when a table is left, edited or converted.
import test_tabs { BrowserTab, css, wait }
import ./helpers { bell_rows, csv_of, five_shells, lines_of, shells_of_all_ages, with_weights }
import ./page_helpers { cards, dial_settings, edit_to, mend, name_station, open_shells_of_all_ages, open_still, paste_table, scores, scramble, seek, station_count, strength, switched_on, text_of, tune_to }

with test_tabs

const all_five = "Length Width Height Aperture Weight"
const all_but_weight = "Length Width Height Aperture"

fn with_weight_on_line_8(cell: Str) -> List<Text> {
  with_weights((line, weight) => if line == 8 { Text(cell) } else { weight.to_fixed(2) })
}

test "the switches outlast a reload, a sample and an edit, and another table has them off" {
  set_time_limit(120s)
  tab = open_shells_of_all_ages()
  (before, scored) = (cards(tab), scores(tab))
  tab.click("Weight, by ratio")
  tab.reload()
  expect switched_on(tab) == all_but_weight and cards(tab) == before
  tab.click("Cheeses")
  expect switched_on(tab) == ""
  tab.click("Your table")
  expect switched_on(tab) == all_but_weight and cards(tab) == before
  edit_to(tab, lines_of(shells_of_all_ages(1)) + ["Whelk,30.00,18.00,12.00,9.00,7.20"])
  expect switched_on(tab) == all_but_weight and station_count(tab) == 2
  for at, (score, _) in scores(tab) { expect (score - scored[at].0).abs() <= 2 }
  tune_to(tab, "Station 2")
  tab.reload()
  expect switched_on(tab) == all_five
  rows = bell_rows(211, 5, 1, _ => false).map(row => row.map(z => 30.0 + z))
  paste_table(tab, csv_of("Length,Width,Height,Aperture,Weight", rows))
  expect switched_on(tab) == "" and station_count(tab) == 0
}

test "a sample keeps its own switches, and gives them to an edit of it" {
  tab = open_still()
  tab.click("Lip (mm), by ratio")
  mend(tab)
  expect switched_on(tab) == "Lip (mm)"
  tab.click("Gloss (%), by ratio")
  tab.click("Seashells")
  expect switched_on(tab) == "Lip (mm)"
  tab.click("Your table")
  expect switched_on(tab) == "Lip (mm) Gloss (%)"
}

test "an edit of your own table gets its switches, though a sample was showing" {
  tab = open_still()
  paste_table(tab, five_shells)
  tab.click("Weight, by ratio")
  tab.click("Cheeses")
  tab.click("Turn all on")
  paste_table(tab, five_shells + "\nOlive,30,6,8")
  expect switched_on(tab) == "Weight"
}

test "a switch stays with its column while another loses its dial, and that one's comes back" {
  tab = open_still()
  lines = lines_of("Same,a,b,c\n7,1,2,3\n7,4,1,5\n7,2,9,1\n8,3,3,3")
  paste_table(tab, lines.join("\n"))
  tab.click("Same, by ratio")
  tab.click("b, by ratio")
  edit_to(tab, lines[..4])
  expect switched_on(tab) == "b"
  edit_to(tab, lines)
  expect switched_on(tab) == "Same b"
}

test "multiplying a column leaves the switches, the view and the stations, even if it's rounded" {
  set_time_limit(120s)
  tab = open_shells_of_all_ages()
  before = (cards(tab), dial_settings(tab), strength(tab))
  (factor, places) = each((0.001, 5), (1.0 / 28.3495, 7))
  edit_to(tab, with_weights((_, weight) => (factor * weight).to_fixed(places)))
  expect (cards(tab), dial_settings(tab), strength(tab)) == before
  expect switched_on(tab) == all_five and tab.count(css(".tuned")) == 1
}

test "an offset in a column that's by ratio has its stations judged again, and a large one ends a search" {
  set_time_limit(120s)
  tab = open_shells_of_all_ages()
  before = scores(tab)
  edit_to(tab, with_weights((_, weight) => (weight + 0.5).to_fixed(2)))
  expect scores(tab)[1] == before[1] and scores(tab)[0].0 != before[0].0
  expect strength(tab) == scores(tab)[0].0

  // From this far off, the logarithm is nearly straight, and the curve of weight swamps the rest.
  tab.click("Seek")
  edit_to(tab, with_weights((_, weight) => (weight + 100.0).to_fixed(2)))
  expect tab.is_visible("Seek") and switched_on(tab) == all_five
  expect scores(tab) == before[1..]
    and text_of(tab, "#hidden").starts_with("1 station isn't shown.")
}

test "an edit that bars a column turns its switch off and says so, and mending it leaves it off" {
  tab = open_still()
  paste_table(tab, shells_of_all_ages(1))
  tab.click("Turn all on")
  edit_to(tab, with_weight_on_line_8(each("0", "-1")))
  expect tab.is_visible("210 dots, 0 rows skipped") and switched_on(tab) == all_but_weight
  expect text_of(tab, ".switched-off") == "Weight is no longer by ratio: line 8 has zero or less."
  if each(true, false) { tab.click("Cheeses") }
  paste_table(tab, shells_of_all_ages(1))
  expect switched_on(tab) == all_but_weight and text_of(tab, ".switched-off, .reason") == ""
  tab.reload()
  expect switched_on(tab) == all_but_weight
}

test "a degree sign in a new name turns a switch off too" {
  tab = open_still()
  paste_table(tab, five_shells)
  tab.click("Turn all on")
  edit_to(tab, lines_of(five_shells.replace("Width", "Width (°)")))
  expect switched_on(tab) == "Length Weight"
  expect text_of(tab, ".switched-off")
    .starts_with("Width (°) is no longer by ratio: it has a degree sign")
  edit_to(tab, lines_of(five_shells))
  expect switched_on(tab) == "Length Weight"
}

test "two tabs seek at once, each with its own switches, and share one list" {
  set_time_limit(120s)
  (first, second) = (open_still(), open_still())
  first.click("Seek")
  second.click("Turn all on")
  second.click("Seek")
  wait(20s)
  expect switched_on(first) == "" and second.is_visible("Turn all off")
  expect cards(first) == cards(second)
  expect first.texts(css(".sorts")).sorted()
    == ["Sorts the dots by Season", "Sorts the dots by Species"]
}

test "stored switches that can't be on are off" {
  tab = open_still()
  tab.store(:local, "switches", `{"by_ratio":{"8-79b0ffd6d773f8cc":[99,6,1,1,-1,0]}}`)
  tab.reload()
  expect switched_on(tab) == "Length (mm) Width (mm)"
}

test "a station whose column is barred is hidden and counted, and returns as it was" {
  set_time_limit(120s)
  tab = open_shells_of_all_ages()
  name_station(tab, "Station 2", "Species")
  before = cards(tab)
  edit_to(tab, with_weight_on_line_8("0"))
  if each(true, false) {
    tab.click("Turn all off")
    tab.click("Turn all on")
    tab.reload()
  }

  expect station_count(tab) == 1 and tab.is_visible("Tune to Station 1")
  expect text_of(tab, "#hidden, #barred")
    == "1 station isn't shown, since it has a column by ratio that can't be. Weight: line 8 has zero or less."
  edit_to(tab, lines_of(shells_of_all_ages(1)))
  expect cards(tab) == before and text_of(tab, "#hidden, #barred") == ""
  expect switched_on(tab) == all_but_weight
  tune_to(tab, "Species")
  expect switched_on(tab) == all_five
}

// An offset leaves the name that a table's stations are stored under.
test "Undo keeps a station that an offset has barred meanwhile" {
  set_time_limit(120s)
  tab = open_shells_of_all_ages()
  before = cards(tab)
  offset = each(-5.0, 100.0)
  tab.click("Forget Station 2")
  edit_to(tab, with_weights((_, weight) => (weight + offset).to_fixed(2)))
  tab.click("Undo")
  expect station_count(tab) == 1 and text_of(tab, "#hidden, #barred").starts_with("1 station isn't")
  edit_to(tab, lines_of(shells_of_all_ages(1)))
  expect cards(tab) == before
}

test "Undo brings a station back with its own switches, whatever they are now" {
  set_time_limit(120s)
  tab = open_shells_of_all_ages()
  before = cards(tab)
  tab.click("Forget Station 2")
  tab.click("Turn all off")
  tab.click("Undo")
  expect cards(tab) == before and switched_on(tab) == ""
}

test "Undo doesn't double a station that Seek has found again with other switches" {
  set_time_limit(120s)
  tab = open_still()
  seek(tab)
  tab.click("Turn all on")
  scramble(tab)
  tab.click("Forget Station 1")
  tab.hover("Undo")
  tab.click("Seek")
  wait(6s)
  tab.click("Undo")
  expect station_count(tab) == 2 and tab.is_visible("Seek has already found that station again.")
}
