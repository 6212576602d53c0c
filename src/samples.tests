// Values that several modules' tests share.
import time { Date }
import ./sequence { Sequence }
import ./times { Period }
import ./usage { Contents, Usage, UsageFile }

// Files with the same number of records stand for files with the same records.
pub fn sample_file(number: Int, from: Int, to: Int, records: u8 = 1) -> UsageFile {
  UsageFile { number, period: Period { from, to }, records, digest: [records; 32] }
}

pub fn contents_of(exchange: Str, file: UsageFile) -> Contents {
  Contents { usage: Usage { exchange, file }, header_digest: [0; 32] }
}

pub fn sequence_of(files: [UsageFile]) -> Sequence {
  var sequence = Sequence.new()
  for file in files { expect sequence.add(file) }
  sequence
}

pub fn date(text: Str) -> Date { Date.parse(text) else panic("that's not a date") }

// An earlier version wrote this. It accepted a file of B's that starts in 1970. After two days had
// closed, it let a second retirement break A's run on them, and a new range break B's.
pub const lenient_ledger: [u8] = embed "golden/lenient.ledger"
