import test_tabs { BrowserTab, css, open_blank_tab, wait }
import ./helpers { five_shells }
import ./page_helpers {
  dial_settings, open_still, paste_table, picture_on, plot, scramble, settle, switched_on, text_of,
}

with test_tabs

const screen = css("#scope")

// Length and Weight both have a mean of 0, the same spread, and nothing to do with each other. So
// with those across and up, the corners are 1 from the middle of the picture and the rest are 0.35.
const stones = """
  Kind,Length,Width,Weight
  flint,2,5,2
  chalk,-2,1,2
  chalk,9,,9
  chalk,-2,4,-2
  chalk,2,2,-2
  flint,1,7,0
  chalk,-1,3,0
  chalk,0,6,1
  chalk,0,9,-1
  """

fn open_stones() -> BrowserTab {
  tab = open_still()
  paste_table(tab, stones)
  plot(tab, "Length", "Weight")
  tab
}

// Where a stone should be drawn, in pixels. The picture's radius is 0.42 of the screen's width.
fn place_of(tab: BrowserTab, length: Int, weight: Int) -> (F64, F64) {
  width = tab.bounding_box(screen).width
  step = 0.42 * width / 8.0.sqrt()
  (width / 2.0 + step * F64(length), width / 2.0 - step * F64(weight))
}

fn point_at_stone(tab: BrowserTab, length: Int, weight: Int) {
  (x, y) = place_of(tab, length, weight)
  tab.point_at(screen, x, y)
}

test "each complete row is drawn where its numbers put it, and nothing else is" {
  set_time_limit(120s)
  tab = open_stones()
  var lit = List<(Int, Int)>()
  for length in -2..=2 {
    for weight in -2..=2 {
      (x, y) = place_of(tab, length, weight)
      if tab.color_at(screen, x, y).g > 150 { lit.push((length, weight)) }
    }
  }

  expect lit == [(-2, -2), (-2, 2), (-1, 0), (0, -1), (0, 1), (1, 0), (2, -2), (2, 2)]
}

// From 2,000 dots up, they're painted another way.
test "every dot of a long table is drawn, from the first row to the last" {
  set_time_limit(120s)
  side = each(24, 46)
  tab = open_still()
  rows = List.filled_by(side * side, i => "{i % side},{i / side},{i % 7}")
  tab.paste(css("main"), "x,y,z\n" + rows.join("\n"))
  tab.click("Tune in")
  plot(tab, "x", "y")

  // The rows make a square grid, whose corners touch the picture's edge.
  width = tab.bounding_box(screen).width
  middle = F64(side - 1) / 2.0
  step = 0.42 * width / (middle * 2.0.sqrt())
  for i in 0..rows.size {
    x = width / 2.0 + step * (F64(i % side) - middle)
    y = width / 2.0 - step * (F64(i / side) - middle)
    expect (i, tab.color_at(screen, x, y).a > 150) == (i, true)
    if i % 97 == 0 {
      expect tab.color_at(screen, x + step / 2.0, y + step / 2.0).a < 50
    }
  }
}

test "a mended number's dot moves at once, though the angle stays" {
  set_time_limit(120s)
  tab = open_stones()
  (x, y) = place_of(tab, 1, 0)
  further = x + 0.2 * (x - place_of(tab, 0, 0).0)
  expect tab.color_at(screen, further, y).a < 100
  dials = dial_settings(tab)
  paste_table(tab, stones.replace("flint,1,7,0", "flint,1.25,7,0"))
  expect dial_settings(tab) == dials
  expect tab.color_at(screen, further, y).a > 150 and tab.color_at(screen, x, y).a < 100
}

test "a dot has the color that the key gives its group" {
  set_time_limit(120s)
  tab = open_stones()
  tab.type("Color by", "By Kind")
  expect text_of(tab, ".key li") == "chalk | flint"
  for (length, weight, place_in_key) in [(2, 2, 2), (1, 0, 2), (-2, -2, 1)] {
    (x, y) = place_of(tab, length, weight)
    dot = tab.color_at(screen, x, y)
    swatch = tab.attribute(css(".key li:nth-child({place_in_key}) .swatch"), "style") else ""
    channels = swatch
        .cut('(').1
        ?.cut(')').0
        .split(',')
        .list()
        .filter_map(part => part.trim().to_int())
      else []
    expect (dot.r - channels[0]).abs() < 5 and (dot.b - channels[2]).abs() < 5
  }
}

test "pointing at a dot shows its own row, even after a skipped one, and a click pins it" {
  set_time_limit(120s)
  tab = open_stones()
  point_at_stone(tab, 2, -2)
  expect text_of(tab, ".label h2, .label dd") == "Line 6 | chalk | 2 | 2 | -2"
  point_at_stone(tab, 0, 0)
  expect tab.count(css(".label")) == 0
  point_at_stone(tab, 0, 1)
  tab.pointer_down()
  tab.pointer_up()
  scramble(tab)
  expect text_of(tab, ".label h2") == "Line 9"
  tab.click("Cheeses")
  expect tab.count(css(".label")) == 0
}

test "dragging turns a hidden column into view, and stops when it's let go" {
  set_time_limit(120s)
  tab = open_stones()
  point_at_stone(tab, 1, 0)
  tab.pointer_down()
  point_at_stone(tab, 2, 0)
  tab.pointer_up()

  // That's 0.148 of the width, or 27 degrees. The stone is a wide one, so wide ones go with it.
  expect dial_settings(tab) == ["63", "0", "27", "0", "0", "90"]
  point_at_stone(tab, 0, 2)
  settle()
  expect dial_settings(tab) == ["63", "0", "27", "0", "0", "90"]
}

test "with reduced motion the cloud keeps still, and goes straight to where it's sent" {
  tab = open_blank_tab()
  tab.set_reduced_motion(true)
  tab.visit("/")
  at_first = dial_settings(tab)
  wait(500ms)
  expect dial_settings(tab) == at_first
  tab.click("Scramble")
  wait(100ms)
  scrambled = dial_settings(tab)
  wait(500ms)
  expect scrambled != at_first and dial_settings(tab) == scrambled
}

test "the keyboard can read a dot's row, and follow it" {
  set_time_limit(120s)
  tab = open_stones()
  tab.focus("Seek")
  tab.press("shift+tab")
  expect tab.is_focused(screen)
  tab.press("right")
  expect tab.texts(css(".label dd")).get(1) == "-2"
  line = text_of(tab, ".label h2")
  tab.press("x")
  settle()
  expect text_of(tab, ".label h2") == line
  tab.press("escape")
  expect tab.count(css(".label")) == 0
}

// Some of the stones share a column of the picture, and some a row.
test "each arrow key reaches every dot, in order" {
  set_time_limit(120s)
  tab = open_stones()
  (key, cell, sign) = each(("right", 1, 1), ("left", 1, -1), ("up", 3, 1), ("down", 3, -1))
  var lines = List<Text>(), places = List<Int>()
  for _ in 0..8 {
    tab.press_in(screen, key)
    lines.push(text_of(tab, ".label h2"))
    places.push(sign * (tab.texts(css(".label dd"))[cell].to_int() else panic("it's a number")))
  }

  expect lines.sorted() == [10, 2, 3, 5, 6, 7, 8, 9].map(line => "Line {line}")
  expect places == places.sorted()
}

test "with Shift, an arrow key passes twenty dots, and stops at the last" {
  tab = open_still()
  paste_table(
    tab,
    "a,b,c\n" + List.filled_by(50, i => "{i + 1},{(i + 1) % 7},{(i + 1) % 5}").join("\n"),
  )
  tab.type("a, across", "90")
  settle()
  tab.focus("Seek")
  tab.press("shift+tab")
  for (key, line) in [
    ("right", 2), ("shift+right", 22), ("shift+right", 42), ("shift+right", 51), ("shift+left", 31),
  ] {
    tab.press(key)
    expect text_of(tab, ".label h2") == "Line {line}"
  }
}

// With Length across and Width up, Whelk is the only dot at about this height. It's where its
// 40 puts it, or by ratio in the very middle. This gives how far left of there it's drawn.
fn whelk_offset(tab: BrowserTab) -> Int {
  width = tab.bounding_box(screen).width
  lit = List.filled_by(40, step => step).filter(step => {
    List
      .filled_by(6, down => 0.66 + 0.008 * F64(down))
      .any(y => tab.color_at(screen, width * (0.5 - 0.003 * F64(step)), width * y).a > 150)
  })

  expect not lit.is_empty()
  lit.max() else 0
}

fn show_length_and_width(tab: BrowserTab) {
  paste_table(tab, five_shells)
  plot(tab, "Length", "Width")
}

test "the dots glide when a switch is flipped, and come back to just where they were" {
  set_time_limit(120s)
  tab = open_still()
  show_length_and_width(tab)
  at_first = whelk_offset(tab)
  tab.click("Length, by ratio")
  expect whelk_offset(tab) == at_first
  wait(450ms)
  halfway = whelk_offset(tab)
  settle()
  expect whelk_offset(tab) + 3 < halfway < at_first - 3

  // A second flip on the way starts from where the dots are.
  tab.click("Length, by ratio")
  wait(450ms)
  on_the_way = whelk_offset(tab)
  tab.click("Weight, by ratio")
  expect whelk_offset(tab) == on_the_way < at_first
  settle()
  expect whelk_offset(tab) == at_first
}

test "with reduced motion the dots jump when a switch is flipped" {
  set_time_limit(120s)
  tab = open_blank_tab()
  tab.set_reduced_motion(true)
  tab.visit("/")
  show_length_and_width(tab)
  at_first = whelk_offset(tab)
  tab.click("Length, by ratio")
  at_once = whelk_offset(tab)
  settle()
  expect whelk_offset(tab) == at_once < at_first
}

test "another table can be opened during a glide" {
  tab = open_still()
  tab.click("Turn all on")
  tab.click("Cheeses")
  expect tab.attribute(screen, "aria-label") == "477 dots, one for each complete row"
}

test "turning all on and off again gives exactly the picture from before" {
  set_time_limit(120s)
  tab = open_still()
  before = picture_on(tab, 12)
  tab.click("Turn all on")
  settle()
  expect picture_on(tab, 12) != before and tab.is_visible("517 dots, 3 rows skipped")
  tab.click("Turn all off")
  settle()
  expect picture_on(tab, 12) == before
}

// By ratio, Length counts as 1 to 5 and Weight as 1, 0, 3, 2 and 4. Both have the same spread, so
// they're drawn like the stones, about their means of 3 and 2.
test "by ratio, the dots are drawn where their logarithms put them, in any unit" {
  set_time_limit(120s)
  tab = open_still()
  paste_table(tab, five_shells)
  for name in ["Length", "Weight"] { tab.click("{name}, by ratio") }
  plot(tab, "Length", "Weight")
  if each(false, true) {
    paste_table(
      tab,
      "Kind,Length,Width,Weight\nLimpet,254,36,.01\nCockle,508,41,.001\nWhelk,1016,37,1\n"
        + "Murex,2032,44,.1\nConch,4064,39,10",
    )
  }

  expect switched_on(tab) == "Length Weight"
  for (length, weight) in [(1, 1), (2, 0), (3, 3), (4, 2), (5, 4)] {
    (x, y) = place_of(tab, length - 3, weight - 2)
    expect (length, tab.color_at(screen, x, y).g > 150) == (length, true)
  }
}
