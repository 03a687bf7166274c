test "the first row is taken for names if it has words over numbers" {
  expect guess("", "a,b,c\n1,2,3").has_header
  expect guess("", "kind,400nm,500nm\nBrie,1,2").has_header
  expect guess("", "My shells\na,b,c\n1,2,3\n4,5,6").has_header
  expect not guess("", "Brie,1,2\nFeta,3,4").has_header
  expect not guess("", "1,oops,3\n4,5,6").has_header
  expect not guess("", "1,,\n4,5,6").has_header
}

test "serial numbers start out ignored" { expect guess("", "a,ID,b\n1,2,3").ignored == [1] }
