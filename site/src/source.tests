test "a person's choices come before the guesses" {
  text = "2024,2025,2026\n1,2,3"
  chosen = Source { text, has_header: true, measured: Map.of([1], position => (position, true)) }
  expect chosen.measures(1, "ID") and not chosen.measures(2, "ID") and chosen.measures(2, "Length")
  expect not chosen.measures(0, "") and chosen.measures(0, none)
}
