import ./helpers { facing, table_of }

// Row 5 is 5, 25 and 125, and so on.
fn powers(numbers: [Int]) -> Dataset {
  table_of("a,b,c\n" + numbers.map(n => "{n},{n * n},{n * n * n}").join("\n"))
}

fn is_edit(before: [Int], after: [Int]) -> Bool {
  between(powers(before), powers(after))?.is_edit else false
}

test is_edit {
  [1, 2, 3, 4], [4, 2, 3, 1]    => true
  [1, 2, 3, 4], [3, 2, 1, 9]    => true
  [1, 2, 3, 4], [1, 2, 8, 9]    => false
  [1, 2, 3, 4], [1, 2]          => false
  [1, 2], [1, 2, 3, 4]          => false
  [1, 2, 3], [1, 2, 3, 4, 5]    => true
  [1, 2, 3], [1, 2, 3, 1, 2, 3] => true
}

test "an edit goes by the measured numbers, however they're written" {
  before = table_of("Kind,a,b,c\nx,1,20,0\ny,4,5,6\nz,7,8,-9.5")
  expect between(before, table_of("p;q;r\n7;8;-9,50\n1,0;2e1;-0\n9;9;9")) is not none
  expect between(before, table_of("a,b,c\n7,8,9.5\n1,2,0\n4,5,6")) is none
  expect between(before, table_of("b,a,c\n20,1,0\n5,4,6\n8,7,-9.5")) is none
}

test "a view keeps its weights when a column starts or stops varying" {
  same = table_of("Same,a,b,c\n7,1,2,3\n7,4,1,5\n7,2,9,1")
  varied = table_of("Same,a,b,c\n7,1,2,3\n7,4,1,5\n7,2,9,1\n8,3,3,3")
  (three, four) = (facing(0, 2, dimensions: 3), facing(1, 3, dimensions: 4))
  expect between(same, varied)?.carry(three) == four
  expect between(varied, same)?.carry(four) == three
  expect between(varied, same)?.carry(three) is none
}

test "a switch stays with its column when another starts or stops varying" {
  same = table_of("Same,a,b,c\n7,1,2,3\n7,4,1,5\n7,2,9,1")
  varied = table_of("Same,a,b,c\n7,1,2,3\n7,4,1,5\n7,2,9,1\n8,3,3,3")
  expect between(same, varied)?.carry_switches([0, 2]) == [1, 3]
  expect between(same, varied)?.carry_switches([2], waiting: [0, 1]) == [0, 3]
  expect between(varied, same)?.carry_switches([0, 2]) == [1]
}

// Where the dot for the first row goes. Forty more rows keep the tables near each other.
fn followed(before: Str, after: Str) -> Int? {
  rest = List.filled_by(40, n => "more,{n % 9},{n % 7},{n % 5}.5").join("\n")
  (was, now) = (table_of("{before}\n{rest}"), table_of("{after}\n{rest}"))
  between(was, now)?.follow(0, was, now)
}

test followed {
  "x,1,2,3\ny,2,2,3", "y,2,2,3\nx,1,2,3" => 1
  "x,1,2,3\ny,2,2,3", "y,2,2,3"          => none
  "x,1,2,3\ny,1,2,3", "y,1,2,3\nx,1,2,3" => 1
  "x,1,2,3\ny,1,2,3", "y,1,2,3"          => none
  "x,1,2,3", "renamed,1,2,3"             => 0
  "x,1,2,3", "x,1.1,2,3"                 => 0
  "x,1,2,3", "x,3,2,3"                   => none
}
