const header =
  "USAGE exchange=LON1 number=0042 from=1970-01-01T00:01:00Z to=1970-01-01T00:02:00Z records=2"

const whole = "{header}\nfirst call\nsecond call\n"

fn read_whole(contents: [u8]) -> Usage {
  var reader = Reader.new()
  reader.add(contents)
  reader.finish()
}

test "a file states its exchange, number, period and count" {
  digest = sha256.sha256("first call\nsecond call\n")
  file = UsageFile { number: 42, period: Period { from: 60, to: 120 }, records: 2, digest }
  expect read_whole(whole) == Usage { exchange: "LON1", file }
}

test "the header's order, offsets, line end and other fields make no difference" {
  respelled = "USAGE records=2 to=1970-01-01T01:02:00+01:00 resent=yes number=42 exchange=LON1"
    + " from=1970-01-01T00:01:00Z\r\nfirst call\nsecond call\n"
  expect read_whole(respelled) == read_whole(whole)
}

test "a quiet period's file has no records" {
  expect read_whole("{header.replace("records=2", "records=0")}\n").file.records == 0
}

test "a file reads the same in pieces of any size" {
  contents = each(whole, "{header}\nfirst\nsecond\r\n", "{header}\r\n\ra\r\rb\r\r\n\r\n")
  var reader = Reader.new()
  for piece in contents.bytes.chunks(each(1..contents.size)) { reader.add(piece) }
  expect reader.finish() == read_whole(contents)
}

test "a file that's cut anywhere is refused" {
  expect read_whole(whole.bytes[..each(0..whole.size)]) fails _
}

test "the count has to be exact" {
  expect read_whole("{header}\none\n") fails :wrong_count(2, 1)
  expect read_whole("{whole}third\n") fails :wrong_count(2, 3)
  expect read_whole("{whole}thi") fails :cut_short
}

test "each bad field is named" {
  (good, bad, name) = each(
    ("LON1", "../x", "exchange"),
    ("LON1", "-rf", "exchange"),
    ("LON1", "", "exchange"),
    ("0042", "-1", "number"),
    ("0042", "1000000000000000000", "number"),
    ("0042", "99999999999999999999999", "number"),
    ("0042", "42 number=43", "number"),
    ("00:01:00Z", "00:01:00", "from"),
    (" to=", " until=", "to"),
    ("00:02:00Z", "00:01:00Z", "period"),
    ("00:02:00Z", "00:00:00Z", "period"),
    ("records=2", "records=two", "records"),
  )
  expect read_whole(whole.replace(good, bad)) fails :bad_field(found) and found == name
}

test "other kinds of file have no header" {
  expect read_whole(each("", "\n", "hello\n")) fails :no_header
  expect read_whole([0xff, '\n']) fails :no_header
  expect read_whole("USAGE {"x".repeat(2000)}") fails :no_header
}

test "a damaged file is refused or still has the count that it states" (position: u8, byte: u8) {
  var contents = copy whole.bytes
  contents[Int(position) % whole.size] = byte
  found = read_whole(contents) catch _ { return }
  expect found.file.records == contents.count(each_byte => each_byte == '\n') - 1
}

type Place = Int where 1 <= it <= 6
type Noise = List<u8> where it.size <= 200

fn header_words() -> List<List<u8>> { header.words().map(word => copy word.bytes) }

fn read_with_header(words: [List<u8>]) -> Usage {
  read_whole(concat([words.join(" "), whole.trim_prefix(header)]))
}

test "another field makes no difference, whatever its bytes" (
  at: Place,
  name: Noise,
  value: Noise,
) {
  var words = header_words()
  words.insert(at, concat(["x", name, "=", value]).filter(byte => not byte.is_space()))
  expect read_with_header(words) == read_whole(whole)
}

test "a required value with any byte that isn't ASCII is named" {
  var words = header_words()
  at = each(1..words.size)
  name = header.words().list()[at].cut('=').0
  words[at].insert(each(name.size + 1, words[at].size), u8(each(0x80..=0xff)))
  expect read_with_header(words) fails :bad_field(found) and found == name
}
