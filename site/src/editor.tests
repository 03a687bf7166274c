import test_tabs { BrowserTab, css, open_tab, role }
import ./page_helpers { open_still, paste_table, replace_text, text_of }

with test_tabs

const pebbles = """
  ID,Kind,Length,Width,Weight,Shine
  1,flint,10,4,7,1
  2,flint,12,,8,2
  3,chalk,11,6,heavy,3
  4,chalk,15,1,5,
  5,chalk,16,7,4,5
  6,slate,13,2,9,4
  """

fn skipped_rows(tab: BrowserTab) -> List<Text> { tab.texts(css("dialog tbody td")) }

test "a pasted table gets a dot for each complete row, and lists the others" {
  tab = open_tab("/")
  paste_table(tab, pebbles)
  expect tab.is_visible(role(:img, "3 dots, one for each complete row"))
  expect text_of(tab, "ol .name") == "Length | Width | Weight | Shine"
  tab.click("3 dots, 3 rows skipped")
  expect skipped_rows(tab) == [
    "3",
    "Width is missing.",
    "2, flint, 12, , 8, 2",
    "4",
    "Weight is “heavy”, which isn't a number.",
    "3, chalk, 11, 6, heavy, 3",
    "5",
    "Shine is missing.",
    "4, chalk, 15, 1, 5,",
  ]
}

test "leaving out a column brings back its rows, and mending a row keeps that choice" {
  tab = open_tab("/")
  tab.paste(css("main"), pebbles)
  expect text_of(tab, "#preview") == "3 dots, 3 rows skipped."
  tab.click("Shine")
  expect text_of(tab, "#preview") == "4 dots, 2 rows skipped."
  tab.type("Rows and columns", pebbles.replace("heavy", "6"))
  expect text_of(tab, "#preview") == "5 dots, 1 row skipped."
  tab.click("Tune in")
  expect text_of(tab, "ol .name") == "Length | Width | Weight"
}

test "every skipped row can be reached, however many there are" {
  tab = open_tab("/")
  tab.paste(css("main"), "a,b,c\n1,2,3\n2,1,4\n" + "1,,3\n".repeat(30))
  for label in ["b", "Tune in"] { tab.click(label) }
  tab.click("2 dots, 30 rows skipped")
  tab.click("Next page")
  expect text_of(tab, "dialog tbody td:first-child") == "29 | 30 | 31 | 32 | 33"
}

test "a table that can't be turned says why, and Cancel leaves the old one" {
  tab = open_tab("/")
  tab.click("Paste a table")
  expect tab.is_disabled("Tune in")
  for (text, why) in [
    ("Dear diary", "It takes 3 columns of numbers to turn a table, and this has 0."),
    ("a,b\n1,2\n3,4", "It takes 3 columns of numbers to turn a table, and this has 2."),
    ("a,b,c\n1,2,3\n4,,6", "It takes 2 complete rows, and this has 1."),
    ("x,y,z\n1,2,3\n4,2,6", "It takes 3 columns that vary, and this has 2."),
  ] {
    tab.type("Rows and columns", text)
    expect text_of(tab, "#preview") == why and tab.is_disabled("Tune in")
  }

  tab.click("Cancel")
  expect tab.is_visible("517 dots, 3 rows skipped")
}

test "your own table outlasts a reload and a look at the samples" {
  tab = open_tab("/")
  paste_table(tab, pebbles)
  tab.reload()
  expect tab.is_visible("3 dots, 3 rows skipped")
  tab.click("Cheeses")
  tab.reload()
  expect tab.is_visible("477 dots, 3 rows skipped")
  tab.click("Your table")
  expect tab.is_visible("3 dots, 3 rows skipped")
  tab.paste(css("main"), "a,b,c\n1,2,3\n2,1,4")
  expect text_of(tab, "#preview") == "2 dots, 0 rows skipped. This replaces “Your table”."
}

test "a file can be opened, in an older encoding too, but not if it isn't text" {
  tab = open_tab("/")
  tab.add_file("sheet.xlsx", "application/zip", [80, 75, 3, 4, 0, 0])
  tab.add_file("Rocks.csv", "text/csv", concat(["Gr", [0xf6], "sse;b;c\n1,5;2;3\n2;1;4"]))
  tab.click("Paste a table")
  tab.drop_files(css(".drop-zone"), ["sheet.xlsx"])
  expect tab.has_text(css(".alert"), "sheet.xlsx isn't a text file.")
  tab.drop_files(css(".drop-zone"), ["Rocks.csv"])
  tab.click("Tune in")
  expect text_of(tab, "ol .name") == "Grösse | b | c" and text_of(tab, ".count h2") == "Rocks"
}

test "names that look like numbers can be marked as names" {
  tab = open_still()
  tab.paste(css("main"), "2024,2025,2026\n1,2,3\n2,1,4")
  expect text_of(tab, "#preview") == "3 dots, 0 rows skipped."
  tab.click("The first row names the columns")
  tab.click("Tune in")
  expect text_of(tab, "ol .name") == "2024 | 2025 | 2026"
    and tab.is_visible("2 dots, 0 rows skipped")
}

test "a long table that's tuned in before its preview has caught up loses nothing" {
  set_time_limit(120s)
  tab = open_still()
  rows = "1.00000,2.00000,3.00000\n2.00000,1.00000,4.00000\n".repeat(1100)
  tab.paste(css("main"), rows)
  tab.paste("Rows and columns", "\n5,6,7\n5,6,\n")
  expect text_of(tab, "#preview") == "2,200 dots, 0 rows skipped."
  tab.click("Tune in")
  expect tab.is_visible("2,201 dots, 1 row skipped")
}

test "rows that begin with a ditto mark are each a dot or listed" {
  tab = open_still()
  paste_table(
    tab,
    "Kind\ta\tb\tc\nwhelk\t1\t2\t3\n\"\t4\t5\t7\n\"\t2\t\t1\n\"\t3\t3\t8\n\"\t9\t1\t1",
  )
  tab.click("4 dots, 1 row skipped")
  expect skipped_rows(tab) == ["4", "b is missing.", "\", 2, , 1"]
}

test "a long list of skipped rows has each of them once, in order" {
  tab = open_still()
  tab.paste(css("main"), "a,b,c\n1,2,3\n2,1,4\n" + "1,,3\n".repeat(260))
  for label in ["b", "Tune in"] { tab.click(label) }
  tab.click("2 dots, 260 rows skipped")
  var listed = tab.texts(css("dialog tbody td:first-child"))
  for _ in 0..10 {
    tab.click("Next page")
    listed += tab.texts(css("dialog tbody td:first-child"))
  }

  expect listed == List.filled_by(260, i => "{i + 4}")
}

test "the same rows are dots after a reload, since the choices are kept with the table" {
  tab = open_still()
  tab.paste(css("main"), "2023,2024,2025,2026\n1,2,3,\n2,1,4,5\n4,4,1,6")
  tab.click("The first row names the columns")
  tab.click("2026")
  tab.click("Tune in")
  tab.reload()
  expect tab.is_visible("3 dots, 0 rows skipped")
    and text_of(tab, "ol .name") == "2023 | 2024 | 2025"
}

test "Escape asks before it throws away a table that has been typed" {
  tab = open_still()
  tab.click("Paste a table")
  tab.type("Rows and columns", pebbles)
  tab.press("escape")
  tab.click("Keep editing")
  expect tab.value("Rows and columns") == pebbles
  tab.press("escape")
  tab.click("Discard")
  expect tab.count(css("dialog")) == 0 and tab.is_visible("517 dots, 3 rows skipped")
}

const has_names = "The first row names the columns"

test "a tick on the first row outlasts a new row, but not another table" {
  tab = open_still()
  cheeses = "Kind,400,500,600\nEdam,25,2.4,42\nFeta,21,2.9,55\nComte,34,0.8,36"
  tab.paste(css("main"), cheeses)
  tab.click(has_names)
  tab.click("Tune in")
  tab.click("Edit")
  tab.type("Rows and columns", cheeses + "\nBrie,28,1.6,48")
  expect text_of(tab, "#preview").starts_with("4 dots, 0 rows skipped.")
    and tab.is_checked(has_names)
  replace_text(
    tab,
    "Whelk,41,26,11\nConch,44,27,13\nMurex,39,24,10\nCockle,30,28,8\nLimpet,25,20,4",
  )
  expect not tab.is_checked(has_names)
  tab.click("Tune in")
  expect tab.is_visible("5 dots, 0 rows skipped")
}

test "a tick stays with its column, and out of another table" {
  tab = open_still()
  tab.paste(
    css("main"),
    "Kind,Length,Width,Height,Weight\nWhelk,41,26,19,11\nConch,44,27,22,13\nMurex,39,24,25,10",
  )
  tab.click("Width")
  replace_text(
    tab,
    "Kind,Lip,Length,Width,Height,Weight\nWhelk,2,41,26,19,11\nConch,5,44,27,22,13\nMurex,3,39,24,25,10",
  )
  expect ["Lip", "Length", "Width", "Height", "Weight"].filter(name => not tab.is_checked(name))
    == ["Width"]
  replace_text(
    tab,
    "Cheese,Fat,Salt,Water,Age\nEdam,25,2.4,42,90\nFeta,21,2.9,55,60\nComte,34,0.8,36,400",
  )
  tab.click("Tune in")
  expect text_of(tab, "ol .name") == "Fat | Salt | Water | Age"
}

test "a choice that's made while a long table's preview lags is kept with the new rows" {
  set_time_limit(120s)
  tab = open_still()
  rows = List.filled_by(2000, i => "{i}.00000,{i % 7}.00000,{i % 11}.00000,{i % 13}.00000")
  tab.paste(css("main"), "a,b,c,d\n" + rows.join("\n"))
  tab.paste("Rows and columns", "\n5,,7,8\n")
  tab.click("b")
  expect not tab.is_checked("b")
  tab.click("Tune in")
  expect tab.is_visible("2,001 dots, 0 rows skipped") and text_of(tab, "ol .name") == "a | c | d"
}

const rocks = "Grösse,b,c\n1,2,3\n2,1,4"

test "opening a file asks before it replaces what's been typed" {
  tab = open_still()
  tab.add_file("Rocks.csv", "text/csv", rocks.bytes)
  tab.click("Paste a table")
  tab.type("Rows and columns", pebbles)
  tab.type(css("input[type=file]"), "Rocks.csv")
  tab.click("Keep editing")
  expect tab.value("Rows and columns") == pebbles and tab.value("Title") == ""
  tab.type(css("input[type=file]"), "Rocks.csv")
  tab.click("Replace")
  expect tab.value("Rows and columns") == rocks and tab.value("Title") == "Rocks"
}

// What a person may have done before opening a file, and whether the file would lose any of it.
table Before       | is_lost: Bool {
  nothing          | false
  edit_pressed     | false
  tick             | false
  other_file       | false
  typed_and_erased | false
  pasted_the_same  | false
  typed            | true
  typed_title      | true
  pasted_on_page   | true
  mended           | true
  mended_file      | true
}

test "a file asks first just if something that was typed or pasted would be lost" {
  set_time_limit(120s)
  (tab, before) = (open_still(), each(Before.all))
  tab.add_file("Rocks.csv", "text/csv", rocks.bytes)
  tab.add_file("Pebbles.csv", "text/csv", pebbles.bytes)
  match before {
    :pasted_on_page => tab.paste(css("main"), pebbles)
    :edit_pressed | :tick | :mended => {
      paste_table(tab, pebbles)
      tab.click("Edit")
    }
    else => tab.click("Paste a table")
  }

  if before is :other_file | :mended_file { tab.type(css("input[type=file]"), "Pebbles.csv") }
  match before {
    :tick => tab.click("Shine")
    :typed | :typed_and_erased => tab.type("Rows and columns", "Whelk")
    :typed_title => tab.type("Title", "Whelks")
    :pasted_the_same => replace_text(tab, rocks)
    :mended | :mended_file => replace_text(tab, pebbles.replace("heavy", "6"))
    else => {}
  }

  if before == :typed_and_erased { tab.type("Rows and columns", "") }
  fields = (tab.value("Rows and columns"), tab.value("Title"))
  tab.drop_files(css(".drop-zone"), ["Rocks.csv"])
  expect tab.is_visible("Keep editing") == before.is_lost
  if before.is_lost { tab.press("escape") }
  expect (tab.value("Rows and columns"), tab.value("Title"))
    == if before.is_lost { fields } else { (rocks, "Rocks") }
}

// With its byte-order mark.
fn utf16(text: Str, is_big_endian: Bool) -> List<u8> {
  var units = List<u16>(), bytes = List<u8>()
  units.extend_utf16("\u{feff}{text}")
  for unit in units {
    if is_big_endian { bytes.put_be16(unit) } else { bytes.put_le16(unit) }
  }

  bytes
}

test "UTF-16 in either byte order reads as the same text does in UTF-8" {
  tab = open_still()
  text = "Kind\tGrösse\t重さ\tc\r\n🐚\t1\t2\t3\r\nWhelk\t2\t1\t4\r\n"
  tab.add_file("Narrow.txt", "text/plain", text.bytes)
  tab.add_file("Wide.txt", "text/plain", utf16(text, each(true, false)))
  tab.click("Paste a table")
  tab.type(css("input[type=file]"), "Narrow.txt")
  narrow = tab.value("Rows and columns")
  tab.type("Rows and columns", "Whelk")
  tab.type(css("input[type=file]"), "Wide.txt")
  tab.click("Replace")
  expect tab.value("Rows and columns") == narrow
  tab.click("Tune in")
  expect text_of(tab, "ol .name") == "Grösse | 重さ | c"
    and tab.is_visible("2 dots, 0 rows skipped")
}

test "UTF-16 with no mark, and UTF-32, are refused without a question" {
  tab = open_still()
  tab.add_file(
    "Odd.txt",
    "text/plain",
    each(utf16(rocks, false)[2..], utf16("\u{0}a\u{0}", false)[..]),
  )
  tab.paste(css("main"), pebbles)
  tab.type(css("input[type=file]"), "Odd.txt")
  expect tab.has_text(css(".alert"), "Odd.txt isn't a text file.") and tab.count(css("dialog")) == 1
  expect tab.value("Rows and columns") == pebbles
}

test "the editor says which lines it read as one row" {
  tab = open_still()
  rest = "Murex,39,24,10\nCockle,30,28,8\nLimpet,25,20,4"
  tab.paste(css("main"), "Kind,Length,Width,Weight\n\"Big whelk,41\nOld one\",44,27,13\n{rest}")
  expect text_of(tab, "#preview") == "4 dots, 0 rows skipped."
  expect text_of(tab, "#joined") == "Lines 2 to 3 were read as one row."

  // These are the header, a skipped row and a dot.
  replace_text(
    tab,
    "\"Kind of\nshell\",a,b,c\n\n\"Old\nworn\none\",4,,1\n{rest}\n\"Big\none\",4,2,1",
  )
  expect text_of(tab, "#preview") == "4 dots, 1 row skipped."
  expect text_of(tab, "#joined") == "Lines 1 to 2, 4 to 6 and 10 to 11 were each read as one row."
  replace_text(tab, rest)
  expect text_of(tab, "#joined") == ""
}

const four_shells = """
  Whelk,41.5,26.0,11.2
  Cockle,30.2,28.4,8.7
  Limpet,35.1,24.9,6.3
  Cowrie,22.8,15.5,4.1
  """

test "a header that's a name short costs no shell its dot, and the editor says what's missing" {
  (tab, separator) = (open_still(), each(",", "\t"))
  short = "Length,Width,Weight\n{four_shells}".replace(",", separator)
  tab.paste(css("main"), short)
  tab.click(has_names)
  expect text_of(tab, "#preview") == "4 dots, 1 row skipped." and skipped_rows(tab)[0] == "1"
  expect text_of(tab, "#short-header")
    == "Line 1 has 3 names for 4 columns. Give each column a name, and they'll be used."
  replace_text(tab, "Kind{separator}{short}")
  expect text_of(tab, "#preview") == "4 dots, 0 rows skipped."
    and text_of(tab, "#short-header") == ""
  replace_text(tab, "Shells, Dorset, 2026\nKind{separator}{short}")
  expect text_of(tab, "#preview") == "4 dots, 1 row skipped." and skipped_rows(tab)[0] == "1"
  expect text_of(tab, "#short-header") == ""
  tab.click("Tune in")
  expect text_of(tab, "ol .name") == "Length | Width | Weight"
}

test "names that look like numbers can be marked as names under a title" {
  tab = open_still()
  tab.paste(css("main"), "Shells\nKind,400,500,600\n{four_shells}")
  tab.click(has_names)
  tab.click("Tune in")
  expect text_of(tab, "ol .name") == "400 | 500 | 600" and tab.is_visible("4 dots, 1 row skipped")
}

const one_note = """
  Kind,Length,Width,Weight,Notes
  Whelk,41,26,11,2 chips
  Conch,44,27,13,
  Murex,39,24,10,
  Cockle,30,28,8,
  Limpet,25,20,4,
  """

test "one note with a number in it skips no row, until its column is ticked" {
  tab = open_still()
  tab.paste(css("main"), one_note)
  expect text_of(tab, "#preview") == "5 dots, 0 rows skipped." and not tab.is_checked("Notes")
  tab.click("Notes")
  expect text_of(tab, "dialog tbody td:first-child") == "3 | 4 | 5 | 6"
}

test "a column with a number in half of the rows starts out measured" {
  tab = open_still()
  tab.paste(css("main"), one_note.cut_last('\n').0.replace("13,", "13,1 chip"))
  expect text_of(tab, "#preview") == "2 dots, 2 rows skipped." and tab.is_checked("Notes")
}

test "with no names, a table has as many columns as most of its rows have cells" {
  tab = open_still()
  tab.paste(css("main"), """
    Whelk,41,26,11,7
    Conch,44,27,13,7
    Murex,39,24,10,7,worn
    Cockle,30,28,8,7
    Limpet,25,20
    """)
  expect text_of(tab, "#preview") == "3 dots, 2 rows skipped." and not tab.is_checked(has_names)
  expect text_of(tab, "dialog fieldset label")
    == "Column 1 (words) | Column 2 | Column 3 | Column 4 | Column 5 (never varies)"
  expect skipped_rows(tab) == [
    "3",
    "It has 6 cells, and the table has 5 columns.",
    "Murex, 39, 24, 10, 7, worn",
    "5",
    "Column 4 is missing. Column 5 is missing.",
    "Limpet, 25, 20",
  ]
}
