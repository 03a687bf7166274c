fn listing(text: Str) -> List<Text> {
  rows_of(text).map(row => "{row.line}: {row.cells.join("/")}")
}

test "cells may be separated in any of the usual ways" {
  separator = each("\t", ",", ", ", ";", "|", "  ")
  expect listing("a b\n1 2\n".replace(" ", separator)) == ["1: a/b", "2: 1/2"]
}

test "a row knows its line, after blank lines and breaks inside quotes" {
  text = "\u{feff}name,fat\r\n\r\n\"Brie,\r\nripe\",28\r\n  \r\nFeta,21"
  expect listing(text) == ["1: name/fat", "3: Brie,\nripe/28", "6: Feta/21"]
}

test "decimal commas aren't taken for separators" {
  expect listing("a;b\n1,5;2,5") == ["1: a/b", "2: 1,5/2,5"]
  expect listing("1,5\t2,5\n3,5\t4") == ["1: 1,5/2,5", "2: 3,5/4"]
}

test "a stray quote loses no rows" {
  expect listing("a,b\n5\",1\n6,2") == ["1: a/b", "2: 5\"/1", "3: 6/2"]
  expect listing("a,b\n\"5,1\n6,2") == ["1: a/b", "2: \"5/1", "3: 6/2"]
}

test "any text can be split" (text: Text) {
  rows = rows_of(text)
  for i in 1..rows.size { expect rows[i - 1].line < rows[i].line }
}

test "empty cells between tabs keep their places, even beside quotes" {
  expect listing("\ta\tb\tc\n\t\"x\"\t\t1\n\t\t\t\n2\t\t\"y\"\t")
    == ["1: /a/b/c", "2: /x//1", "3: ///", "4: 2//y/"]
}

test "two stray quotes don't swallow the rows between them" {
  expect listing("k,a,b,c\n\",4,5,7\n\",2,9,1") == ["1: k/a/b/c", "2: \"/4/5/7", "3: \"/2/9/1"]
  expect listing("\"Big,1,2,3\nx,4,5,7\n5\",2,9,1")
    == ["1: \"Big/1/2/3", "2: x/4/5/7", "3: 5\"/2/9/1"]
}

test "stray quotes swallow no row that has a mistake or leaves off its last cell" {
  expect listing("k,a,b,c\n\"Big,oops,2,x\nx5\",4,5,6")
    == ["1: k/a/b/c", "2: \"Big/oops/2/x", "3: x5\"/4/5/6"]
  expect listing("k,a,b,c\n\",,,\n\",4,5,6") == ["1: k/a/b/c", "2: \"///", "3: \"/4/5/6"]
  expect listing("k,a,b,c,note\n\"Big,1,2,3\nx5\",4,5,6")
    == ["1: k/a/b/c/note", "2: \"Big/1/2/3", "3: x5\"/4/5/6"]
}

test "a quote that opens at the end of a row doesn't join it to the next" {
  expect listing("k,a,b,c,note\nx,1,2,3,\"worn\n5\",4,5,6,new")
    == ["1: k/a/b/c/note", "2: x/1/2/3/\"worn", "3: 5\"/4/5/6/new"]
}

test "a stray quote on one line leaves the quotes on the others at work" {
  expect listing("k,a\n\"Brie, ripe\",1\n\"Feta,2") == ["1: k/a", "2: Brie, ripe/1", "3: \"Feta/2"]
}

test "a note over several lines is one cell, even with commas and a few numbers in it" {
  text = "My shells, 2026\na,note,b,c\n1,\"12, High Street\n\nJune, 2024\",2,3\n4,,5,6"
  expect listing(text)[2..] == ["3: 1/12, High Street\n\nJune, 2024/2/3", "6: 4//5/6"]
  expect listing("a,note,b,c\n1,\"red, white, pink\nworn, wet\",2,3").size == 2
  expect listing("k\ta\tb\tc\n\"\tred\twhite\tpink\n\nworn\"\tNA\t0\t0").size == 2
}

test "a stray quote doesn't hide the separator" {
  text = "a|k|b|c\n0|\"Big|0|0\n1|red; blue|1|1\n2|red; blue|2|2"
  expect listing(text)
    == ["1: a/k/b/c", "2: 0/\"Big/0/0", "3: 1/red; blue/1/1", "4: 2/red; blue/2/2"]
  late = "a|k|b|c\nNA|\"Big|0|0\n" + "NA|red; blue|1|1\n".repeat(60) + "1|x|2|3"
  expect listing(late).last() == "63: 1/x/2/3"
}

test "a comma in a number doesn't stop spaces from separating the cells" {
  expect listing("a b c\n4 5 7\n2,5 9 1") == ["1: a/b/c", "2: 4/5/7", "3: 2,5/9/1"]
  expect listing("4,5 5,1 7,2\n2,5 9,3 1,1") == ["1: 4,5/5,1/7,2", "2: 2,5/9,3/1,1"]
  expect listing("Shell 1, 2, 3") == ["1: Shell 1/2/3"]
  expect listing("Shell 1\t2\t3") == ["1: Shell 1/2/3"]
}

test "a ditto mark isn't closed by an inch mark" {
  expect listing("a,k,b,c\n,\",,\n5\",x,NA")[1..] == ["2: /\"//", "3: 5\"/x/NA"]
}

test "a note's lists of numbers don't set the separator" {
  text = "a\tk\tb\tc\n0\t\"1, 2, 3\n4, 5\n6, 7\"\t0\t0\n1\t\"1, 2\n3, 4\n5, 6\"\t1\t1\n3\tx\t7\t2"
  expect rows_of(text).map(row => (row.line, row.cells.size)) == [(1, 4), (2, 4), (5, 4), (8, 4)]
}

test "stray quotes at the very start and end don't make a whole table one note" {
  expect listing("\"Big, 1, 2, 3\nx, 4, 5, 6\"") == ["1: \"Big/1/2/3", "2: x/4/5/6\""]
}

test "a program's quotes aren't taken for ditto marks" {
  expect listing("k,a,b,c\n\",\",1,2,3\n\"x,\",4,5,6")[1..] == ["2: ,/1/2/3", "3: x,/4/5/6"]
  expect listing("a,k,b,c\n1,\"\nworn\n\",2,3")[1..] == ["2: 1/worn/2/3"]
  expect listing("k,a,b,c,note\n\"Brie, ripe\",1,2,3")[1..] == ["2: Brie, ripe/1/2/3"]
}

test "numbers with spaces between them in a name don't hide the commas" {
  expect listing("k,a,b,c\nlot 1 2 3 x,1,2,3\ny,4,5,6")[1] == "2: lot 1 2 3 x/1/2/3"
  expect listing("my own k,a,b,c\nlot 1 2 3 x,1,2,3\nlot 1 2 3 y,4,,6")[1] == "2: lot 1 2 3 x/1/2/3"
  expect listing("k,a,b,c\n\"x\n1 2 3\n4 5 6\ny\",1,2,3").size == 2
  expect listing("a,b,c\n1 200,3 400,5 600")[1] == "2: 1 200/3 400/5 600"
}

test "a title doesn't set the width that ditto marks and notes are judged by" {
  top = "Shells, Bude, 2026\nk,s,a,b,c\n"
  expect listing(top + "\",\",4,5,7")[2..] == ["3: \"/\"/4/5/7"]
  expect listing(top + "\"worn\nwet\",y,4,5,7")[2..] == ["3: worn\nwet/y/4/5/7"]
}
