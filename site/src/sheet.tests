fn outline(text: Str) -> List<Text> {
  rows_of(text).map(row => "{row.line}: {row.cells.join("/")}")
}

test "cells may be separated in any of the usual ways" {
  separator = each("\t", ",", ", ", ";", "|", "  ")
  expect outline("a b\n1 2\n".replace(" ", separator)) == ["1: a/b", "2: 1/2"]
}

test "a row knows its line, after blank lines and breaks inside quotes" {
  text = "\u{feff}name,fat\r\n\r\n\"Brie,\r\nripe\",28\r\n  \r\nFeta,21"
  expect outline(text) == ["1: name/fat", "3: Brie,\nripe/28", "6: Feta/21"]
}

test "decimal commas aren't taken for separators" {
  expect outline("a;b\n1,5;2,5") == ["1: a/b", "2: 1,5/2,5"]
  expect outline("1,5\t2,5\n3,5\t4") == ["1: 1,5/2,5", "2: 3,5/4"]
}

test "a stray quote loses no rows" {
  expect outline("a,b\n5\",1\n6,2") == ["1: a/b", "2: 5\"/1", "3: 6/2"]
  expect outline("a,b\n\"5,1\n6,2") == ["1: a/b", "2: \"5/1", "3: 6/2"]
}

test "any text can be split" (text: Text) {
  rows = rows_of(text)
  for i in 1..rows.size { expect rows[i - 1].line < rows[i].line }
}

test "empty cells between tabs keep their places, even beside quotes" {
  expect outline("\ta\tb\tc\n\t\"x\"\t\t1\n\t\t\t\n2\t\t\"y\"\t")
    == ["1: /a/b/c", "2: /x//1", "3: ///", "4: 2//y/"]
}
