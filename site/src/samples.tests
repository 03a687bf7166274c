import ./dataset
import ./plane
import ./signal

test "a sample can be tuned, has a few gaps, and gives little away in any two columns" {
  sample = each(Sample.shells, Sample.cheeses, Sample.buttons)
  found = dataset.read(sample.source())
  expect found.can_be_tuned()
  expect found.skipped.size == sample.rows / 150
    and found.kept.size == sample.rows - sample.rows / 150
  size = found.dials.size
  for a in 0..size {
    for b in 0..a {
      expect signal.score(found.cloud, plane.through(vector.axis(size, a), vector.axis(size, b)))
        < 30
    }
  }
}
