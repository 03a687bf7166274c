import ./helpers { ribbed_shells, table_of }

fn with_ticks(text: Str, positions: [Int]) -> Dataset {
  read(Source { text, measured: Map.of(positions, position => (position, true)) })
}

fn complaints(found: Dataset) -> List<Text> {
  found.skipped.map(row => "{row.line}: {found.reason_for_skipping(row)}")
}

const untidy = """
  Kind,Length,Width,Ribs
  whelk,10 mm,4,7
  whelk,,NA,8
  ,12 mm,5,9

  cockle,1.3 cm,6,2
  cockle,14 mm,six,3
  cockle,15 mm,1,5,3
  cockle,16 mm,7,4,,
  cockle,16 mm,7,4
  limpet,17 mm
  cockle,16 mm,7,4
  """

test "each complete row is a point, even a repeated one, and each other row is listed with why" {
  found = table_of(untidy)
  expect found.kept.map(row => row.line) == [2, 4, 10, 12]
  expect found.cloud.points.size == 4
  expect found.dials.map(dial => dial.name) == ["Length", "Width", "Ribs"]
  expect complaints(found) == [
    "3: Length is missing. Width is missing.",
    "6: Length is “1.3 cm”, which isn't in the same unit as the rest.",
    "7: Width is “six”, which isn't a number.",
    "8: It has 5 cells, and the table has 4 columns.",
    "9: It has 6 cells, and the table has 4 columns.",
    "11: Width is missing. Ribs is missing.",
  ]
}

test "a gap in an ignored column doesn't cost a row" {
  found = read(Source { text: untidy, measured: Map.of([1], position => (position, false)) })
  expect found.kept.map(row => row.line) == [2, 4, 6, 10, 12]
  expect not found.can_be_tuned()
}

fn roles_in(table: Dataset) -> List<Text> {
  table.columns.map(column => match column.role {
    :measured(_) => "measured"
    :ignored => "ignored"
    :mostly_empty => "mostly empty"
    :words => "words"
  })
}

test "a serial number starts out unmeasured, and a person's tick comes before that guess" {
  rows = "1,2,3,4\n5,6,7,9"
  expect roles_in(with_ticks(",ID,ID,Length\n{rows}", [1]))
    == ["ignored", "measured", "ignored", "measured"]
  expect roles_in(table_of(rows)) == ["measured", "measured", "measured", "measured"]
}

// A saved table may be opened with its mostly empty columns ticked, and the others mustn't be.
test "a column is left out as mostly empty only if nothing else leaves it out" {
  text = "a,b,Chips,ID,Ribs\n1,2,3,4,5\n2,1,,,\n4,4,,,"
  found = read(Source { text, measured: Map.of([4], position => (position, false)) })
  expect roles_in(found) == ["measured", "measured", "mostly empty", "ignored", "ignored"]
}

test "a column that never varies gets no dial" {
  found = table_of("a,b,c,d\n1,5,2,3\n2,5.0,1,4")
  expect found.dials.map(dial => dial.name) == ["a", "c", "d"]
}

test "a table with no names keeps its first row, and a title is listed as skipped" {
  found = table_of("My shells\n1,2,3\n4,6,5")
  expect found.dials.map(dial => dial.name) == ["Column 1", "Column 2", "Column 3"]
  expect found.kept.map(row => row.line) == [2, 3] and found.skipped.map(row => row.line) == [1]
}

test "semicolons and decimal commas give the same cloud as commas and points" {
  european = table_of("a;b;c\n1,250;2;3\n4;6;5\n2;1;9")
  expect european.cloud == table_of("a,b,c\n1.25,2,3\n4,6,5\n2,1,9").cloud
}

type Tenths = Decimal(1)
type Hundredths = Decimal(2)
type Unit = inches_to_millimeters | celsius_to_fahrenheit | celsius_to_kelvin | tiny | with_commas

fn converted(tenths: Int, unit: Unit) -> Text {
  match unit {
    :inches_to_millimeters => "{Hundredths.units(tenths * 254)} mm"
    :celsius_to_fahrenheit => "{Hundredths.units(tenths * 18 + 3200)}°F"
    :celsius_to_kelvin => "{Hundredths.units(tenths * 10 + 27315)}"
    :tiny => "{tenths * 1602176634}e-329"
    :with_commas => (tenths * 100).with_commas()
  }
}

test "a column in another unit gives the very same cloud" (rows: List<(i16, u8, u8)>, unit: Unit) {
  var before = "a\tb\tc\n", after = "a (new unit)\tb\tc\n"
  for (tenths, b, c) in rows {
    before += "{Tenths.units(tenths)}\t{b}\t{c}\n"
    after += "{converted(tenths, unit)}\t{b}\t{c}\n"
  }

  expect table_of(after).kept.size == rows.size
  expect table_of(after).cloud == table_of(before).cloud
}

type Position = Int where 0 <= it < 3

// The new numbers are `times` hundredths of the old ones, plus `plus` hundredths.
data Rescaling { times: u16, plus: i32, column: Position, writes_commas: Bool } where times > 0

// As a spreadsheet writes it, with only the decimal places that it needs.
fn shortest(hundredths: Int) -> Text {
  full = "{Hundredths.units(hundredths)}"
  full.strip_suffix(".00") else (full.strip_suffix("0") else full)
}

test "any column can take any scale and offset, and the same rows make the same cloud" (
  rows: List<[i16?; 3]>,
  change: Rescaling,
) {
  var before = "a;b;c\n", after = "a;b;c\n"
  for row in rows {
    var cells = row.map(cell => cell.map(value => "{value}") else "NA")
    before += cells.join(";") + "\n"
    if row[change.column] is some(value) {
      written = shortest(Int(value) * change.times + change.plus)
      cells[change.column] = if change.writes_commas { written.replace(".", ",") } else { written }
    }

    after += cells.join(";") + "\n"
  }

  (old_table, new_table) = (table_of(before), table_of(after))
  expect new_table.kept.map(row => row.line) == old_table.kept.map(row => row.line)
  expect new_table.cloud == old_table.cloud
}

test "every line with a gap is skipped, and no other" (rows: List<(u8?, u8?, u8?)>) {
  var text = "a,b,c\n1,1,1\n", whole: List<Int> = [2], gappy = List<Int>()
  for index, (a, b, c) in rows {
    cells = [a, b, c].map(cell => cell.map(value => "{value}") else "")
    text += cells.join(",") + "\n"
    if cells.has("") { gappy.push(index + 3) } else { whole.push(index + 3) }
  }

  found = with_ticks(text, [0, 1, 2])
  expect found.kept.map(row => row.line) == whole and found.skipped.map(row => row.line) == gappy
}

// How many standard deviations a value is from the mean, worked out the plain way.
fn standard_score(value: F64, all: [F64]) -> F64 {
  var mean = 0.0, variance = 0.0
  for each in all { mean += each / F64(all.size) }
  for each in all { variance += (each - mean).powi(2) / F64(all.size) }
  (value - mean) / variance.sqrt()
}

test "a point has its own row's numbers, in standard deviations from their columns' means" (
  drawn: List<(i16?, i16, u8)>,
) {
  var text = "ID,a,Kind,same,b,c\n", whole = List<List<F64>>()
  for index, (a, b, c) in [(some(i16(1)), i16(2), u8(3)), (4, 6, 5)] + drawn {
    cell = a.map(tenths => "{Tenths.units(tenths)}") else ""
    text += "{index},{cell},whelk,7,{b},{c}e{index % 2}\n"
    if a is some(tenths) {
      whole.push([F64(tenths), F64(b), F64(c) * 10.0.powi(index % 2)])
    }
  }

  points = with_ticks(text, [1]).cloud.points
  expect points.size == whole.size
  for dot, row in whole {
    expect points[dot].size == 3
    for dial, value in row {
      expect (points[dot][dial] - standard_score(value, whole.map(other => other[dial]))).abs()
        < 1e-6
    }
  }
}

test "any text can be read, and each skipped row has a reason" (text: Text) {
  found = table_of(text)
  expect found.skipped.all(row => not found.reason_for_skipping(row).is_empty())
}

test "a decimal comma in one column settles a doubtful one in another" {
  european = table_of("a\tb\tc\n1,250\t2,5\t3\n4\t6\t5\n2\t1\t9")
  expect european.cloud == table_of("a,b,c\n1.25,2.5,3\n4,6,5\n2,1,9").cloud
}

test "two ditto marks in a row don't shift its numbers into the wrong columns" {
  table = "Kind,Site,a,b,c,ID\nwhelk,bay,1,2,3,101\n\",\",4,5,7,102\nlimpet,cove,2,9,1,103"
  expect table_of(table).cloud == table_of("a,b,c\n1,2,3\n4,5,7\n2,9,1").cloud
}

test "a spoiled row between ditto marks is listed" {
  spoiled = each("4,5", "lost,lost,lost")
  found = table_of("Kind,a,b,c\nwhelk,1,2,3\n\",{spoiled}\n\",2,9,1")
  expect found.kept.map(row => row.line) == [2, 4] and found.skipped.map(row => row.line) == [3]
}

test "a list of numbers in a note neither costs its row nor becomes a dot" {
  before = table_of("Note,a,b,c\n\"ribs:\n10, 12, 14\",1,2,3\nworn,4,5,7")
  expect before.kept.map(row => row.line) == [2, 4] and before.skipped.is_empty()
  after = table_of("a,b,c,Note\n1,2,3,\"ribs:\n10, 12, 14\nworn\"\n4,5,7,new")
  expect after.kept.map(row => row.line) == [2, 5] and after.skipped.is_empty()
}

test "grams to milligrams leaves a table that's separated by spaces readable" {
  grams = table_of("a b c\n1500000 2 4\n2500000 1 3\n4500000 5 1")
  expect table_of("a b c\n1,500,000,000 2 4\n2,500,000,000 1 3\n4,500,000,000 5 1").cloud
    == grams.cloud
}

test "decimal commas between spaces aren't taken for separators" {
  expect table_of("a b c\n1,5 203,1 402,2\n2,5 103,4 301,7\n4,5 253,9 100,3").cloud
    == table_of("a b c\n1.5 203.1 402.2\n2.5 103.4 301.7\n4.5 253.9 100.3").cloud
}

test "a unit in the singular is the same unit" {
  hours = table_of("a,b,c\n24 h,2,3\n48 h,1,4\n96 h,5,1")
  expect table_of("a,b,c\n1 day,2,3\n2 days,1,4\n4 days,5,1").cloud == hours.cloud
}

test "a unit may be a rate, and a price may have its sign after the currency" {
  plain = table_of("a,b,c\n1,2,3\n-2,1,4\n4,5,1")
  (before, after) = each(("", "/min"), ("$", ""))
  expect table_of("a,b,c\n{before}1{after},2,3\n{before}-2{after},1,4\n{before}4{after},5,1").cloud
    == plain.cloud
}

type Style = millions | decimal_comma | days | inches | feet | pounds | per_minute | dollars

// A number in some other unit, as a person writes it. `gap` goes before a word.
fn styled(value: Int, style: Style, gap: Str) -> Text {
  match style {
    :millions => (value * 1_000_000_000).with_commas()
    :decimal_comma => "{Hundredths.units(value * 10_001)}".replace(".", ",")
    :days => "{value}{gap}{if value == 1 { "day" } else { "days" }}"
    :inches => "{value}{gap}{if value == 1 { "inch" } else { "inches" }}"
    :feet => "{value}{gap}{if value == 1 { "foot" } else { "feet" }}"
    :pounds => "{value}{gap}{if value == 1 { "lb" } else { "lbs" }}"
    :per_minute => "{value}/min"
    :dollars => "${value}"
  }
}

test "however each column's new unit is written, between any separators, the cloud is the same" (
  drawn: List<[i8; 3]>,
  styles: [Style; 3],
) {
  separator = each(" ", "\t", ",", ";", "|")
  var before = "a,b,c\n", after = ["a", "b", "c"].join(separator) + "\n"
  for row in drawn {
    before += row.map(value => "{value}").join(",") + "\n"
    cells =
      List.filled_by(3, i => styled(row[i], styles[i], if separator == " " { "" } else { " " }))
    after += cells
        .map(cell => if cell.contains(separator) { "\"{cell}\"" } else { cell })
        .join(separator)
      + "\n"
  }

  expect table_of(after).kept.size == drawn.size
  expect table_of(after).cloud == table_of(before).cloud
}

test "one misplaced comma doesn't shrink the other weights a thousandfold" {
  sound = "a\tb\tc\n950\t2.5\t3.5\n1,200\t1.5\t4.5\n1,350\t5.5\t1.5\n"
  found = table_of(sound + "12,00\t3.5\t2.5")
  expect found.cloud == table_of(sound).cloud
  expect complaints(found) == ["5: a is “12,00”, which isn't a number."]
}

table Figure   | text: Str {
  zero         | "0"
  five         | "5"
  three_digits | "125"
  comma        | ","
  point        | "."
}

test "whatever is mistyped in one cell, the other rows' numbers are read as they were" (
  weights: List<u16>,
  typo: List<Figure>,
  writes_commas: Bool,
) {
  rows = ([u16(1200), 1350] + weights).map(weight => "{Int(weight).with_commas()}\t2.5\t3.5\n")
  var sound = rows.join("")
  if writes_commas {
    sound = sound.replace(",", "_").replace(".", ",").replace("_", ".")
  }

  mistyped = typo.map(figure => Text(figure.text)).join("")
  (before, after) = (table_of(sound), table_of("{sound}{mistyped}\t2\t3"))
  expect before.kept.size == rows.size
  expect after.columns[0].numbers_in(after.kept[..rows.size])
    == before.columns[0].numbers_in(before.kept)
}

test "a title of two words isn't taken for the names" {
  found = table_of(each("Shells, Cornwall\na,b,c\n1,2,3\n4,1,2", "My shells\na b c\n1 2 3\n4 1 2"))
  expect found.kept.map(row => row.line) == [3, 4] and found.skipped.map(row => row.line) == [1]
}

type Words = Int where 1 <= it <= 9

test "a title of any length costs no row its dot" (
  rows: List<[u8; 4]>,
  words: Words,
  has_header: Bool,
) {
  separator = each(" ", "\t", ",", ";")
  lines = ([[u8(1), 2, 3, 4], [4, 1, 2, 3]] + rows).map(
    row => row.map(value => "{value}").join(separator)
  )
  names = if has_header { ["a", "b", "c", "d"].join(separator) + "\n" } else { "" }
  table = names + lines.join("\n")
  titled = table_of(List.filled(words, Text("Shells")).join(separator) + "\n" + table)
  expect titled.kept.size == lines.size and titled.cloud == table_of(table).cloud
}

test "a column can't be by ratio if a complete row has zero or less, and the first is given" {
  expect table_of(ribbed_shells).bars == [none, none, :not_positive(3)]
  expect table_of(ribbed_shells.replace("9,0", "9,0.001")).bars == [none, none, :not_positive(4)]
  expect table_of(ribbed_shells.replace("9,0", "?,0")).bars == [none, none, :not_positive(4)]
  expect table_of(ribbed_shells.replace("?", "1")).bars
    == [:not_positive(6), none, :not_positive(3)]
}

test "a column can't be by ratio if its name or its cells have a degree sign" {
  (name, unit) = each(("Hue (°)", ""), ("Temp", "°C"), ("Temp", " ° F"), ("Temp", "℃"), ("℉", ""))
  found = table_of("Same,a,{name},b\n0,1,12{unit},3\n0,2,{each(130, -1)}{unit},4")
  expect found.bars == [none, :degrees, none] and not found.suggests_ratios
}

test "ratios are suggested from ten times, in a column that can be by ratio" {
  expect table_of(ribbed_shells).suggests_ratios
  expect not table_of(
    ribbed_shells.replace("100", each("99", "99.99999999999999999999"))
  ).suggests_ratios
  expect table_of("a,b,c\n0.07,1,2\n0.7,2,3").suggests_ratios
}

test "a row with a cell too many is listed, even if that cell is empty" {
  found = table_of("""
    Kind,Length,Width,Weight,Notes
    Whelk,41,5,26.0,11.2,
    Cockle,30.2,28.4,8.7,chipped
    Limpet,35.1,24.9,6.3,worn
    Cowrie,22.8,15.5,4.1,
    """)
  expect found.kept.size == 3
  expect complaints(found) == ["2: It has 6 cells, and the table has 5 columns."]
}

test "a comma at the end of most rows costs none, and excuses no other cell" {
  rest = "Cockle,30.2,28.4,8.7,\nLimpet,35.1,24.9,6.3,\nCowrie,22.8,15.5,4.1,"
  text = "Kind,Length,Width,Weight\nWhelk,41.5,26.0,11.2,\n{rest}"
  expect table_of(text).kept.size == 4 and table_of(text).skipped.is_empty()
  shifted = table_of(text.replace("41.5,26.0,11.2,", "41,5,26.0,,"))
  expect shifted.kept.size == 3
  expect complaints(shifted) == ["2: It has 6 cells, and the table has 4 columns."]
  alone = table_of(text.replace(rest, "{rest}\n".replace(",\n", "\n")))
  expect alone.kept.size == 3
  expect complaints(alone) == ["2: It has 5 cells, and the table has 4 columns."]
}
