import ./samples { sample_file, sequence_of }

test "files are placed by their periods, whatever their numbers and the order they came in" {
  sequence = sequence_of([sample_file(1, 20, 30), sample_file(1, 0, 10), sample_file(9, 10, 20)])
  expect sequence.files.map(file => file.number) == [1, 9, 1]
  expect sequence.files.map(file => file.period.from) == [0, 10, 20]
}

test "a file is refused if it shares even a second with another" {
  var sequence = sequence_of([sample_file(1, 10, 20)])
  (from, to) = each((10, 20), (0, 11), (19, 30), (12, 13), (0, 30))
  expect sequence.overlap(Period { from, to }) == sample_file(1, 10, 20)
  expect not sequence.add(sample_file(2, from, to))
  expect sequence.files.size == 1
}

test "what's uncovered of a period is found if it's one stretch" {
  covered = [(2, 4), (4, 5), (7, 8), (9, 11), (11, 12)]
  sequence = sequence_of(covered.map(((from, to)) => sample_file(1, from, to)))
  for from in 0..14 {
    for to in (from + 1)..=14 {
      var free = List<Int>()
      for second in from..to {
        if not covered.any(((start, end)) => start <= second < end) { free.push(second) }
      }

      is_one_stretch = free.last() is some(last) and last - free[0] + 1 == free.size
      expect sequence.uncovered(Period { from, to })
        == if is_one_stretch { Period { from: free[0], to: free[0] + free.size } } else { none }
    }
  }
}
