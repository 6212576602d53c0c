import ./samples { sample_file, sequence_of }

const two_digits = Counter { first: 1, last: 99 }

fn link_between(
  before: FileNumber,
  after: FileNumber,
  seconds_missing: Int = 0,
  slack: SlackSeconds = 0,
) -> Link {
  two_digits.link(sample_file(before, 0, 10), sample_file(after, 10 + seconds_missing, 100), slack)
}

expect link_between(41, 42) == :next
expect link_between(99, 1) == :wrap
expect link_between(41, 1) == :reset
expect link_between(1, 1) == :reset
expect link_between(41, 43) == :skip
expect link_between(41, 41) == :skip
expect link_between(99, 2) == :skip
expect link_between(41, 42, seconds_missing: 1) == :gap
expect link_between(41, 1, seconds_missing: 1) == :gap
expect link_between(41, 42, seconds_missing: 2, slack: 2) == :next
expect link_between(99, 1, seconds_missing: 2, slack: 2) == :wrap
expect link_between(41, 42, seconds_missing: 3, slack: 2) == :gap
expect link_between(41, 43, seconds_missing: 1, slack: 2) == :gap
expect link_between(41, 1, seconds_missing: 1, slack: 2) == :gap
expect link_between(41, 1, slack: 2) == :reset

fn has_run(files: [UsageFile], from: Int, to: Int, slack: SlackSeconds = 0) -> Bool {
  is_unbroken(sequence_of(files), Counters.new(two_digits), slack, Period { from, to }, _ => true)
}

test "a run goes on through a wrap and a reset, but not beyond its files" {
  files = [sample_file(99, 10, 20), sample_file(1, 20, 30), sample_file(1, 30, 40)]
  expect has_run(files, 10, 40)
  expect not has_run(files, 9, 40)
  expect not has_run(files, 10, 41)
  expect not has_run([], 10, 40)
}

test "a whole lap of missing numbers breaks the run" {
  expect not has_run([sample_file(41, 0, 10), sample_file(42, 1000, 1010)], 0, 1010)
}

test "a skipped number only breaks a span that's on both sides of it" {
  files = [sample_file(41, 0, 10), sample_file(43, 10, 20)]
  expect not has_run(files, 9, 11)
  expect has_run(files, 0, 10) and has_run(files, 10, 20)
}

test "a stretch is measured whole, though the span has only a part of it" {
  files = [sample_file(41, 0, 10), sample_file(42, 15, 20)]
  (from, to) = each((0, 11), (14, 20), (12, 13))
  expect has_run(files, from, to, slack: 5) and not has_run(files, from, to, slack: 4)
}
