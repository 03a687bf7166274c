import random
import test_tabs { BrowserTab, css, role }
import ./helpers { bell_rows, csv_of, haze_rows, lines_of, seashells }
import ./page_helpers {
  edit_to, open_still, paste_table, scramble, seek, station_count, text_of, tune_to,
}

with test_tabs

test "color comes in with a station, by the column that it sorts, and goes with it" {
  set_time_limit(120s)
  tab = open_still()
  expect text_of(tab, ".key li") == ""
  seek(tab)
  expect text_of(tab, ".sorts") == "Sorts the dots by Season | Sorts the dots by Species"
  expect text_of(tab, ".key li") == "Autumn | Spring | Summer | Winter"
  tune_to(tab, "Station 1")
  expect text_of(tab, ".key li") == "Cockle | Cowrie | Limpet | Periwinkle | Whelk"
  scramble(tab)
  expect text_of(tab, ".key li") == ""
}

test "a chosen color stays on in static, but not into another table" {
  tab = open_still()
  tab.type("Color by", "By Season")
  expect text_of(tab, ".key li") == "Autumn | Spring | Summer | Winter"
  tab.click("Cheeses")
  expect text_of(tab, ".key li") == "" and tab.value("Color by") == "0"
}

const both_shapes = "Sorts the dots by Season | Sorts the dots by Species"

test "a note on one shell takes neither a station's column nor its colors" {
  set_time_limit(120s)
  tab = open_still()
  seek(tab)
  for shell in 1..=12 {
    var lines = lines_of(seashells())
    lines[0] += ",Notes"
    lines[shell] += ",chipped"
    edit_to(tab, lines)
    expect (shell, text_of(tab, ".sorts")) == (shell, both_shapes)
    expect text_of(tab, ".key li") == "Autumn | Spring | Summer | Winter"
  }
}

test "the shells are sorted by the same columns with every row twice" {
  set_time_limit(120s)
  (tab, lines) = (open_still(), lines_of(seashells()))
  paste_table(tab, (lines + lines[1..]).join("\n"))
  seek(tab)
  expect tab.texts(css(".sorts")).sorted().join(" | ") == both_shapes
}

test "static with every row twice is sorted by nothing" {
  set_time_limit(120s)
  var rng = random.new(1)
  numbers = lines_of(csv_of("a,b,c,d,e", bell_rows(100, 5, 1, _ => false)))
  rows = numbers[1..].map(line => "{line},{if rng.below(2) == 0 { "North" } else { "South" }}")
  tab = open_still()
  paste_table(tab, "{numbers[0]},Beach\n" + (rows + rows).join("\n"))
  seek(tab)
  expect tab.is_visible("200 dots, 0 rows skipped") and station_count(tab) > 0
  expect text_of(tab, ".sorts") == ""
}

test "a small group with its own clump is sorted from the rest" {
  set_time_limit(120s)
  var rows = haze_rows(1)
  for row in 190..200 { rows[row][0] += 25.0 }
  var lines = lines_of(csv_of("Length,b,c,d,e,Kind", rows))
  for line in 1..=200 {
    lines[line] += if line > 190 { ",Cowrie" } else { ",Whelk" }
  }

  tab = open_still()
  paste_table(tab, lines.join("\n"))
  seek(tab)
  expect text_of(tab, "article:last-of-type .sorts") == "Sorts the dots by Kind"
}

fn color_choice(tab: BrowserTab) -> Text {
  text_of(tab, "select option[value='{tab.value("Color by")}']")
}

test "the colors follow a renamed column, and go with a deleted one" {
  tab = open_still()
  tab.type("Color by", "By Season")
  renamed = lines_of(seashells().replace("Season", "Found in"))
  edit_to(tab, renamed)
  expect color_choice(tab) == "By Found in"
  expect text_of(tab, ".key li") == "Autumn | Spring | Summer | Winter"
  edit_to(tab, renamed.map(line => {
    cells = line.split(',').list()
    (cells[..2] + cells[3..]).join(",")
  }))

  expect color_choice(tab) == "As stations come in"
}

test "eight groups get colors, a blank one among them, and nine don't" {
  tab = open_still()
  kinds = ["A", "A", "B", "C", "D", "E", "F", "G", "", "A"]
  var lines: List<Text> = ["Kind,a,b,c"]
  for n in 1..=10 { lines.push("{kinds[n - 1]},{n},{n * n},{n % 3}") }
  paste_table(tab, lines.join("\n"))
  tab.type("Color by", "By Kind")
  expect text_of(tab, ".key li") == "(blank) | A | B | C | D | E | F | G"
  expect tab.is_visible(role(:region, "Color"))
  lines[10] = lines[10].replace("A", "H")
  edit_to(tab, lines)
  expect tab.is_visible("10 dots, 0 rows skipped") and not tab.is_visible(role(:region, "Color"))
}

test "words that only one row has don't stop a station from sorting by their column" {
  set_time_limit(120s)
  var lines: List<Text> = ["Kind,a,b,c"]
  for n in 1..=20 {
    kind = match n {
      1..=7 => "Whelk"
      11..=17 => "Cockle"
      else => "Odd{Char(u8(64 + n))}"
    }

    lines.push("{kind},{if n > 10 { n + 100 } else { n }},{n * n % 11},{n * n % 7}")
  }

  tab = open_still()
  paste_table(tab, lines.join("\n"))
  seek(tab)
  expect text_of(tab, "article[aria-label='Station 1'] .sorts") == "Sorts the dots by Kind"
}
