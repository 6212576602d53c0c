import ./samples { sample_file, sequence_of }

test "files are placed by their periods, whatever their numbers and the order they came in" {
  sequence = sequence_of([sample_file(1, 20, 30), sample_file(1, 0, 10), sample_file(9, 10, 20)])
  expect sequence.files.map(file => file.number) == [1, 9, 1]
  expect sequence.files.map(file => file.period.from) == [0, 10, 20]
}

test "a file is refused if it shares even a second with another" {
  var sequence = sequence_of([sample_file(1, 10, 20)])
  (from, to) = each((10, 20), (0, 11), (19, 30), (12, 13), (0, 30))
  expect sequence.overlap(Period { from, to }) == sample_file(1, 10, 20)
  expect not sequence.add(sample_file(2, from, to))
  expect sequence.files.size == 1
}
