// The header's line.
fn header_of(text: Str) -> Int? { Outline(Source { text }).header?.line }

test "the first row is taken for names if it has words over numbers" {
  expect header_of("a,b,c\n1,2,3") == 1
  expect header_of("kind,400nm,500nm\nBrie,1,2") == 1
  expect header_of("My shells\na,b,c\n1,2,3\n4,5,6") == 2
  expect header_of("Brie,1,2\nFeta,3,4") is none
  expect header_of("1,oops,3\n4,5,6") is none
  expect header_of("1,,\n4,5,6") is none
}

test "gaps and a mistyped number don't turn the first row into names" {
  expect header_of("Brie,NA,NA,NA\nFeta,4,5,6") is none
  expect header_of("Brie,soft,,,\nFeta,firm,4,5,6") is none
  expect header_of("1,oops,\n4,5,6") is none
  expect header_of("?,oops,\n4,5,6") is none
  expect header_of("Na,K,Ca\n4,5,6") == 1
  expect header_of("name,fat\nBrie,28") == 1
}

test "a person's choice of header comes before the guess" {
  expect Outline(Source { text: "2024,2025,2026\n1,2,3", has_header: true }).header?.line == 1
}
