import ./samples { sample_file, sequence_of }
import ./sequence { Sequence }

const two_digits = Counter { first: 1, last: 99 }

// Each of the two files covers ten seconds.
fn hole_between(previous: FileNumber, next: FileNumber, seconds_missing: Int) -> Text {
  after = sample_file(next, 10 + seconds_missing, 20 + seconds_missing)
  hole = between(two_digits, sample_file(previous, 0, 10), after, 0) else return "none"
  "{hole.kind.name} {hole.missing_text()}".trim()
}

expect hole_between(41, 42, 0) == "none"
expect hole_between(99, 1, 0) == "none"
expect hole_between(41, 1, 0) == "none"
expect hole_between(41, 43, 10) == "gap 42"
expect hole_between(41, 45, 30) == "gap 42-44"
expect hole_between(97, 2, 30) == "gap 98-99 1"
expect hole_between(98, 1, 10) == "gap 99"
expect hole_between(99, 9, 10) == "gap 1-8"
expect hole_between(41, 41, 980) == "gap 42-99 1-40"
expect hole_between(41, 42, 990) == "silence"
expect hole_between(99, 1, 10) == "silence"
expect hole_between(41, 1, 10) == "restart"
expect hole_between(90, 3, 25) == "restart 1-2"
expect hole_between(41, 43, 0) == "skip 42"
expect hole_between(41, 3, 0) == "skip 1-2"

test "a hole across a change of range only lists numbers of the later one" {
  (previous, next, listed) = each(
    (5, 102, "restart 100-101"),
    (5000, 102, "restart 100-101"),
    (99, 102, "gap 100-101"),
    (5, 100, "restart "),
  )
  counters =
    Counters.new(Counter { first: 1, last: 9999 }).changed_to(Counter { first: 100, last: 199 }, 20)
  sequence = sequence_of([sample_file(previous, 0, 10), sample_file(next, 30, 40)])
  found = find(sequence.files, counters, 0, Period { from: 0, to: 40 })
  expect found.map(hole => "{hole.kind.name} {hole.missing_text()}") == [listed]
}

test "the time before the first file and after the last is missing too" {
  span = Period { from: 0, to: 30 }
  expect find([], Counters.new(two_digits), 0, span) == [Hole { kind: :awaited, from: 0, to: 30 }]
  expect find([sample_file(5, 10, 20)], Counters.new(two_digits), 0, span) == [
    Hole { kind: :start, from: 0, to: 10, next: 5 },
    Hole { kind: :awaited, from: 20, to: 30, previous: 5 },
  ]
}

test "a file that fills part of a hole splits it" {
  var sequence = sequence_of([sample_file(1, 0, 10), sample_file(5, 40, 50)])
  expect sequence.add(sample_file(3, 20, 30))
  found = find(sequence.files, Counters.new(two_digits), 0, Period { from: 0, to: 50 })
  expect found.map(hole => hole.missing_text()) == ["2", "4"]
}

// Each of four seconds has no file, or a file with one of four numbers.
test "a hole is found exactly when the run is broken" {
  later = Counter { first: each(1, 2), last: 4 }
  slack = each(0..=2)
  for layout in 0..5.pow(4) {
    var sequence = Sequence.new()
    for second in 1..=4 {
      number = layout / 5.pow(second - 1) % 5
      if number > 0 { expect sequence.add(sample_file(number, second, second + 1)) }
    }

    counters = Counters.new(Counter { first: 1, last: 4 }).changed_to(later, 3)
    for to in 1..=6 {
      for from in 0..to {
        span = Period { from, to }
        found = find(sequence.files, counters, slack, span)
        expect found.is_empty() == runs.is_unbroken(sequence, counters, slack, span, _ => true)
        expect found.all(hole => hole.breaks(span))
      }
    }
  }
}
