// Reads a usage file, which is a header line and then one line for each record:
//
//     USAGE exchange=LON1 number=42 from=2026-03-01T23:45:00Z to=2026-03-02T00:00:00Z records=2
import sha256
import ./times { Period, Second }

// It's used in file names, so it can only have characters that are safe there.
pub type ExchangeName = Text
  where is_exchange_name(it),
    "must be 1 to 64 letters, digits, - or _, and start with a letter or digit"

pub type FileNumber = Int where 0 <= it <= 999_999_999_999_999_999

// What's known of a file that was read to its end. `digest` is the SHA-256 of the records alone, so
// it's the same if a resent file's header is spelled differently.
pub data UsageFile {
  number: FileNumber,
  period: Period,
  records: Size,
  digest: [u8; 32],
  // What `digest` would be with LF line ends, if that differs. Earlier versions recorded none.
  lf_digest: Box<[u8; 32]>? = none,  // It's boxed, since every accepted file stays in memory.
}

// Line ends make no difference, except that a CRLF which an earlier version read has to be there.
pub fn same_records(a: UsageFile, b: UsageFile) -> Bool {
  a.digest == b.digest or (a.lf_digest?.value else a.digest) == (b.lf_digest?.value else b.digest)
}

pub data Usage { exchange: ExchangeName, file: UsageFile }

// With the header's SHA-256 too, this differs if any byte of the file does.
pub data Contents { usage: Usage, header_digest: [u8; 32] }

pub fn same_bytes(a: Contents, b: Contents) -> Bool {
  a.header_digest == b.header_digest and a.usage.file.digest == b.usage.file.digest
}

pub type Defect =
  | no_header
  | bad_field(name: Text)
  | cut_short
  | wrong_count(stated: Size, found: Size)

pub fn Defect.text(self) -> Text {
  match self {
    :no_header => "its first line isn't a usage header"
    :bad_field(name) => "its header has no valid {name}"
    :cut_short => "its last line is cut short"
    :wrong_count(stated, found) =>
      "it states {stated.with_noun("record", "records")} but has {found}"
  }
}

fn is_exchange_name(name: Str) -> Bool {
  1 <= name.size <= 64
    and name[0] is not '-' | '_'
    and name.bytes.all(byte => byte.is_letter() or byte.is_digit() or byte is '-' | '_')
}

// Several times what the longest fields need. It keeps a stray file with no line ends out of
// memory.
const max_header_bytes = 1024

// Hashes records as if their lines ended in LF. One whose own last byte is CR keeps its CRLF, or
// it would read as a record without that byte. CRs are kept back until we see what follows them.
type LfHash { hash: sha256.Sha256, waiting_crs: Size = 0 }

fn LfHash.add(edit self, piece: [u8]) {
  var rest = piece
  while rest.find('\r') is some(at) {
    @add_between_crs(rest[..at])
    @waiting_crs += 1
    rest = rest[at + 1..]
  }

  @add_between_crs(rest)
}

fn LfHash.add_between_crs(edit self, bytes: [u8]) {
  next = bytes.first() else return
  if @waiting_crs > 1 or next != '\n' {
    for _ in 0..@waiting_crs { @hash.add("\r") }
  }

  @waiting_crs = 0
  @hash.add(bytes)
}

// Takes a file in pieces of any size, and keeps only its header.
pub type Reader {
  header: List<u8> = [],
  is_past_header: Bool = false,
  records: Size = 0,
  is_inside_record: Bool = false,
  hash: sha256.Sha256,
  lf_hash: LfHash? = none,  // Until the first CR, it would only repeat the work of `hash`.
}

pub fn Reader.new() -> Reader { Reader { hash: sha256.Sha256.new() } }

pub fn Reader.add(edit self, piece: [u8]) {
  if @is_past_header { return @add_records(piece) }
  (start, rest) = piece.cut('\n')
  if @header.size + start.size > max_header_bytes { fail Defect.no_header }
  @header.extend(start)
  if rest is some(records) {
    @is_past_header = true
    @add_records(records)
  }
}

fn Reader.add_records(edit self, piece: [u8]) {
  last = piece.last() else return
  if @lf_hash is none and piece.find('\r') is not none { @lf_hash = LfHash { hash: @hash } }
  if edit @lf_hash is some(lf_hash) { lf_hash.add(piece) }
  @hash.add(piece)
  @records += piece.count(byte => byte == '\n')
  @is_inside_record = last != '\n'
}

pub fn Reader.finish(self) -> Usage {
  claim if succeeds {
    result.file.records == @records and @is_past_header and not @is_inside_record
  }

  // Other fields may be in any encoding. A byte that's replaced here is valid in no required value.
  header = @header.utf8_lossy()
  words = header.words().list()
  if words.first() != "USAGE" { fail Defect.no_header }
  if not @is_past_header or @is_inside_record { fail Defect.cut_short }

  exchange = ExchangeName.of(field(words, "exchange")) else fail Defect.bad_field("exchange")
  number = FileNumber.of(number_field(words, "number")) else fail Defect.bad_field("number")
  from = time_field(words, "from")
  to = time_field(words, "to")
  if to <= from { fail Defect.bad_field("period") }
  records = Size.of(number_field(words, "records")) else fail Defect.bad_field("records")
  if records != @records { fail Defect.wrong_count(records, @records) }

  (digest, with_lf) = (@hash.digest(), @lf_hash?.hash.digest())
  lf_digest = if with_lf is some(other) and other != digest { Box.of(other) } else { none }
  file = UsageFile { number, period: Period { from, to }, records, digest, lf_digest }
  Usage { exchange, file }
}

pub fn Reader.contents(self) -> Contents {
  Contents { usage: @finish(), header_digest: sha256.sha256(@header) }
}

// Fails unless the header has the field exactly once.
fn field(words: [Str], name: Str) -> Text {
  prefix = "{name}="
  [word] = words.filter(word => word.starts_with(prefix)) else fail Defect.bad_field(name)
  word.trim_prefix(prefix)
}

fn number_field(words: [Str], name: Str) -> Int {
  field(words, name).parse_digits(10) else fail Defect.bad_field(name)
}

fn time_field(words: [Str], name: Str) -> Second {
  times.parse(field(words, name)) else fail Defect.bad_field(name)
}
