// One exchange's accepted files, in the order of their periods.
//
// A number can't say where a file belongs, since numbers wrap, restart and come round again. So the
// period places a file, and the numbers only confirm that nothing is missing between neighbors.
import ./times { Period }
import ./usage { UsageFile }

pub type Sequence { pub readonly files: List<UsageFile> = [] }
  // No second is covered by two files.
  claim every later in 0..@files.size {
    every earlier in 0..later { @files[earlier].period.to <= @files[later].period.from }
  }

pub fn Sequence.new() -> Sequence {
  claim result.files.is_empty()

  Sequence {}
}

pub spec fn share_time(a: Period, b: Period) -> Bool { a.from < b.to and b.from < a.to }

// Returns the position of the first file that covers `second` or any time after it.
pub fn Sequence.position(self, second: Int) -> Size {
  claim result <= @files.size
  claim every at, file in @files { (at < result) == (file.period.to <= second) }

  @files.partition_point(file => file.period.to <= second)
}

// Returns the earliest file that covers any part of the period.
pub fn Sequence.overlap(self, period: Period) -> UsageFile? {
  claim (result is none) == every file in @files { not share_time(file.period, period) }
  claim if result is some(file) { @files.has(file) and share_time(file.period, period) }
  claim every file in @files {
    if file.period == period { result == file }
  }

  next = try @files.get(@position(period.from))
  if next.period.from < period.to { next } else { none }
}

// Returns all the files that cover any part of the period.
pub fn Sequence.overlapping(self, period: Period) -> [UsageFile] {
  claim every file in result { @files.has(file) and share_time(file.period, period) }
  claim every file in @files {
    if share_time(file.period, period) { result.has(file) }
  }

  end = @files.partition_point(file => file.period.from < period.to)
  @files[@position(period.from)..end]
}

// Returns the part of the period that no file covers, if there is one and it's a single stretch.
pub fn Sequence.uncovered(self, period: Period) -> Period? {
  claim if result is some(stretch) { period.from <= stretch.from and stretch.to <= period.to }

  covering = @overlapping(period)
  var from = period.from, to = period.to
  for file in covering {
    if file.period.from <= from { from = file.period.to }
  }

  for file in reverse covering {
    if to <= file.period.to { to = file.period.from }
  }

  if to <= from { return none }
  stretch = Period { from, to }
  if @overlap(stretch) is none { stretch } else { none }
}

// Returns false, and changes nothing, if any of the file's period is covered already.
pub fn Sequence.add(edit self, file: UsageFile) -> Bool {
  claim result == every earlier in old @files { not share_time(earlier.period, file.period) }
  claim if result {
    @files.has(file) and @files.size == old @files.size + 1
  } else {
    self == old self
  }

  claim every earlier in old @files { @files.has(earlier) }
  claim every kept in @files { kept == file or (old @files).has(kept) }

  if @overlap(file.period) is not none { return false }
  @files.insert(@position(file.period.from), file)
  true
}
