// Compares the ledger with a slow, plain model of the rules. Time goes in slots, of which a day has
// four: its first second, its morning, its afternoon and its last second. Slot 0 begins the first
// billing day. Counters only run up to 3 or 4, so they wrap all the time.
import time { Date }
import ./events {
  Accepted, Arrival, Decision, Enrollment, Event, Limit, Redating, Renumbering, Retirement, Ruling,
  SlackSetting, Waiver,
}
import ./ledger { Ledger }
import ./runs { Counter }
import ./samples { contents_of, date, sample_file }
import ./times

// These are written out so that the model doesn't share the calendar's mistakes. Santiago's second
// day has no midnight, and St John's has two.
table Place | zone: Str          | first_day: Str | begins: Str            | second_day_hours: Int {
  utc       | "UTC"              | "1970-01-03"   | "1970-01-03T00:00:00Z" | 24
  kathmandu | "Asia/Kathmandu"   | "2026-12-30"   | "2026-12-29T18:15:00Z" | 24
  london    | "Europe/London"    | "2026-03-28"   | "2026-03-28T00:00:00Z" | 23
  new_york  | "America/New_York" | "2026-10-31"   | "2026-10-31T04:00:00Z" | 25
  santiago  | "America/Santiago" | "2026-09-05"   | "2026-09-05T04:00:00Z" | 23
  st_johns  | "America/St_Johns" | "2006-10-28"   | "2006-10-28T02:30:00Z" | 25
}

// Returns the second at which a slot begins.
fn Place.second(self, slot: Int) -> Int {
  day = (slot + 1).floor_div(4)
  start = times.parse(@begins) else panic("that's a time")
  midnight = start + 3600 * (24 * day + if day > 1 { @second_day_hours - 24 } else { 0 })
  midnight + [0, 1, 12 * 3600, -1][slot.floor_mod(4)]
}

fn Place.date(self, day: Int) -> Date {
  date(@first_day).plus_days(day) else panic("that's a date")
}

type Name = a | b
type Small = Int where 0 <= it <= 3
type Number = Int where 0 <= it <= 4
type Length = Int where 1 <= it <= 6
type Offset = Int where -8 <= it <= 24  // This counts slots from the start of the first open day.
type Nearby = Int where -4 <= it <= 8

table Numbering | first: Int | last: Int {
  usual         | 1          | 3
  from_zero     | 0          | 3
  from_two      | 2          | 4
  to_four       | 1          | 4
}

// All but the last are the length of some files, and a second short of others.
table Longest    | seconds: Int {
  half_day       | 43_200
  day            | 86_400
  day_and_a_half | 129_600
  ample          | 1_000_000
}

type Step =
  | send(Name, Number, from: Offset, Length, records: Small)
  | send_next(Name, Length)  // Random files alone would seldom make a run,
  | send_day(Name, Length)   // and this sends as many as it takes to get past midnight.
  | resend(which: u8, Number)
  // The next file reaches this many slots further at its start and its end, and is released.
  | send_stepped(Name, Length, before: Small, after: Small, records: Small)
  | send_ahead(Name, Length)  // It's the file after next, which leaves a hole.
  // A file ends at the next midnight or a second before, and another starts then or a second after.
  // That one has the next number, unless it's given one.
  | send_around_midnight(Name, ends_early: Bool, starts_late: Bool, Number?)
  | send_second(Name, Number, is_before_midnight: Bool)  // It touches the first open day's start.
  | send_version(which: u8, Number, records: Small, corrects: Bool)  // Its period is known.
  | dismiss(which: u8)
  | release(which: u8)
  | correct(which: u8)
  | waive(Name, Nearby)
  | enroll(Name, Numbering, since: Nearby)
  | retire(Name, until: Nearby)
  | pause(Name, Numbering, until: Nearby, slots: Number)  // It retires, and is enrolled again.
  | redate(Name, since: Nearby)
  | renumber(Name, Numbering, since: Nearby?)
  | limit(Name, Longest)
  | slack(Name, seconds: Small)
  | wait(Length)

data Sent { name: Name, number: Number, from: Int, to: Int, records: Small }
data Term { since: Int, until: Int? = none }
data Terms { ranges: List<(Numbering, Int?)>, earlier: List<Term> = [], latest: Term }
data Row { name: Text, files: Int, records: Int, is_unbroken: Bool, is_waived: Bool }

fn Term.meets(self, sent: Sent) -> Bool { @since < sent.to and sent.from < (@until else sent.to) }

fn Terms.all(self) -> List<Term> { @earlier + [@latest] }

// Each range is laid over the ones before it, from its slot on, or everywhere if it has none.
fn Terms.range_at(self, slot: Int) -> Numbering {
  var found = @ranges[0].0
  for (range, since) in @ranges {
    if (since else slot) <= slot { found = range }
  }

  found
}

fn Terms.has_number(self, sent: Sent) -> Bool {
  range = @range_at(sent.from)
  range.first <= sent.number <= range.last
}

data Model {
  place: Place,
  now: Int,
  terms: Map<Name, Terms> = Map(),
  limits: Map<Name, Int> = Map(),
  slacks: Map<Name, Int> = Map(),
  accepted: List<Sent> = [],
  // Each accepted file, with every period that it's known by.
  periods: List<(Sent, Int, Int)> = [],
  corrections: List<(Sent, Int, Small)> = [],  // Each has its original, serial and records.
  arrivals: Int = 0,
  listed: List<(Int, Sent)> = [],  // Each has its serial.
  waivers: List<(Name, Int)> = [],
  closed: List<List<Row>> = [],
  closed_slacks: List<Map<Name, Int>> = [],
  closed_files: List<List<Sent>> = [],
}

fn Model.open_from(self) -> Int { 4 * @closed.size }

fn Model.file_at(self, name: Name, slot: Int) -> Sent? {
  @accepted.first_where(sent => sent.name == name and sent.from <= slot < sent.to)
}

fn Model.term_at(self, name: Name, slot: Int) -> Term? {
  terms = try @terms.get(name)
  terms.all().first_where(term => term.since <= slot < (term.until else (slot + 1)))
}

fn Model.serves(self, name: Name, slot: Int) -> Bool { @term_at(name, slot) is not none }

fn Model.slack_on(self, name: Name, day: Int) -> Int {
  (@closed_slacks.get(day) else @slacks).get(name) else 0
}

// The slot, which is in service, has no file and isn't forgiven for that day.
fn Model.is_missing(self, name: Name, slot: Int, day: Int) -> Bool {
  if @file_at(name, slot) is not none { return false }
  term = @term_at(name, slot) else panic("the slot is in service")
  files = @accepted.filter(sent => sent.name == name and term.meets(sent))
  before = files.filter(sent => sent.to <= slot).max_by(sent => sent.to) else return true
  after = files.filter(sent => slot < sent.from).min_by(sent => sent.from) else return true
  range = @terms[name].range_at(after.from)
  expected = if before.number == range.last { range.first } else { before.number + 1 }
  after.number != expected
    or @place.second(after.from) - @place.second(before.to) > @slack_on(name, day)
}

fn Model.is_unbroken(self, name: Name, day: Int) -> Bool {
  for slot in (4 * day)..(4 * day + 4) {
    if not @serves(name, slot) { continue }
    if @is_missing(name, slot, day) { return false }
    if @term_at(name, slot + 1) != @term_at(name, slot) { continue }
    if @is_missing(name, slot + 1, day) { return false }
    (some(this), some(next)) = (@file_at(name, slot), @file_at(name, slot + 1)) else continue
    first = @terms[name].range_at(next.from).first
    if next != this and next.number != this.number + 1 and next.number != first { return false }
  }

  true
}

fn Model.blocks(self, name: Name, day: Int) -> Bool {
  not @is_unbroken(name, day) and not @waivers.has((name, day))
}

fn Model.takes(self, term: Term, sent: Sent) -> Bool {
  term.meets(sent) and @place.second(term.since) - @place.second(sent.from) <= 24 * 3600
}

fn Model.original_of(self, sent: Sent) -> Sent? {
  @periods.first_where(
    ((file, from, to)) => (file.name, from, to) == (sent.name, sent.from, sent.to)
  )?.0
}

fn Model.has_version(self, original: Sent, records: Small) -> Bool {
  original.records == records
    or @corrections.any(((of, _, has)) => of == original and has == records)
}

fn Model.is_resend(self, sent: Sent) -> Bool {
  @original_of(sent) is some(original) and @has_version(original, sent.records)
}

fn Model.receive(edit self, sent: Sent) -> Text {
  @arrivals += 1
  fate = @judge(sent)
  if fate == "held" { @listed.push((@arrivals, sent)) }
  @drop_resends()
  fate
}

fn Model.drop_resends(edit self) {
  @listed = @listed.filter(((_, sent)) => not @is_resend(sent))
}

// It accepts the file too, if it can.
fn Model.judge(edit self, sent: Sent) -> Text {
  terms = @terms.get(sent.name) else return "held"
  if @is_resend(sent) { return "resent" }
  for slot in sent.from..sent.to {
    if @file_at(sent.name, slot) is not none { return "held" }
  }

  if not terms.has_number(sent) { return "held" }
  if not terms.all().any(term => @takes(term, sent)) { return "held" }
  if @place.second(sent.to) - @place.second(@now) > 3600 { return "held" }
  limit = @limits.get(sent.name) else (26 * 3600)
  if @place.second(sent.to) - @place.second(sent.from) > limit { return "held" }

  @accepted.push(sent)
  @periods.push((sent, sent.from, sent.to))
  day = @place.date(sent.from.floor_div(4))
  if sent.from < @open_from() { "adjusts {day}" } else { "billed in {day}" }
}

// Mostly returns a serial that's listed, and otherwise any at all.
fn Model.serial_for(self, which: u8) -> Int {
  @listed.get(Int(which) % (@listed.size + 1))?.0 else (Int(which) % (@arrivals + 2))
}

fn Model.dismiss(edit self, serial: Int) -> Bool {
  at = @listed.find_where(((listed, _)) => listed == serial) else return false
  _ = @listed.remove(at)
  true
}

fn Model.listed_file(self, serial: Int) -> Sent? {
  @listed.first_where(((listed, _)) => listed == serial)?.1
}

fn Model.release(edit self, serial: Int) -> Text {
  sent = @listed_file(serial) else return "refused"
  var free = List<Int>()
  for slot in sent.from..sent.to {
    if @file_at(sent.name, slot) is some(other) {
      if sent.records > 0 and @has_version(other, sent.records) { return "refused" }
    } else {
      free.push(slot)
    }
  }

  (some(from), some(last)) = (free.first(), free.last()) else return "refused"
  to = last + 1
  if free.size != to - from { return "refused" }
  if @place.second(from) - @place.second(sent.from) > 60 { return "refused" }
  if @place.second(sent.to) - @place.second(to) > 60 { return "refused" }

  placed = Sent { ..sent, from, to }
  fate = @judge(placed)
  if fate == "held" { return "refused" }
  @periods.push((placed, sent.from, sent.to))
  _ = @dismiss(serial)
  @drop_resends()
  fate
}

fn Model.latest_records(self, original: Sent) -> Small {
  @corrections.last_where(((of, _, _)) => of == original)?.2 else original.records
}

// Returns the original's number and start, its day, the version that's replaced and both counts.
fn Model.correct(edit self, serial: Int) -> Text {
  sent = @listed_file(serial) else return "refused"
  original = @original_of(sent) else return "refused"
  if sent.records > 0 and @accepted.any(other => {
    other.name == sent.name and other != original and @latest_records(other) == sent.records
  }) {
    return "refused"
  }

  var previous = 0, before = original.records
  for (of, earlier, records) in @corrections {
    if of != original { continue }
    previous = earlier
    before = records
  }

  @corrections.push((original, serial, sent.records))
  _ = @dismiss(serial)
  @drop_resends()
  day = @place.date(original.from.floor_div(4))
  "{original.number} {@place.second(original.from)} {day} {previous} {before} {sent.records}"
}

fn Model.waive(edit self, name: Name, day: Int) -> Bool {
  if day < @closed.size or @now < 4 * day + 4 or not @blocks(name, day) { return false }
  @waivers.push((name, day))
  true
}

fn Model.enroll(edit self, name: Name, range: Numbering, since: Int) -> Bool {
  if since < @open_from() { return false }
  if edit @terms.get(name) is some(terms) {
    retirement = terms.latest.until else return false
    if since < retirement { return false }
    terms.ranges.push((range, retirement))
    terms.earlier.push(replace(edit terms.latest, Term { since }))
  } else {
    @terms[name] = Terms { ranges: [(range, none)], latest: Term { since } }
  }

  true
}

fn Model.retire(edit self, name: Name, until: Int) -> Bool {
  terms = @terms.get(name) else return false
  if until < terms.latest.since or @accepted.any(sent => sent.name == name and until < sent.to) {
    return false
  }

  @change_terms(name, Terms { ..terms, latest: Term { ..terms.latest, until } })
}

fn Model.redate(edit self, name: Name, since: Int) -> Bool {
  terms = @terms.get(name) else return false
  if terms.latest.since < @open_from() or since < @open_from() { return false }
  if terms.earlier.last()?.until is some(retirement) and since < retirement { return false }
  if terms.latest.until is some(retirement) and retirement < since { return false }

  var moved = copy self
  moved.terms[name].latest.since = since
  if @accepted.any(sent => @is_in_service(sent) and not moved.is_in_service(sent)) { return false }
  self = moved
  true
}

fn Model.is_in_service(self, sent: Sent) -> Bool {
  for slot in sent.from..sent.to {
    if @serves(sent.name, slot) { return true }
  }

  false
}

fn Model.renumber(edit self, name: Name, range: Numbering, since: Int?) -> Bool {
  var terms = copy @terms.get(name) else return false
  terms.ranges.push((range, since))
  @accepted.all(sent => sent.name != name or terms.has_number(sent)) and @change_terms(name, terms)
}

fn Model.limit(edit self, name: Name, seconds: Int) -> Bool {
  if not @terms.has(name) { return false }
  @limits[name] = seconds
  true
}

fn Model.set_slack(edit self, name: Name, seconds: Int) -> Bool {
  if not @terms.has(name) { return false }
  @slacks[name] = seconds
  true
}

// Leaves out the files that have come since that day closed, and would fit in its slack.
fn Model.without_later_short_files(self, day: Int) -> Model {
  accepted = @accepted.filter(sent => {
    seconds = @place.second(sent.to) - @place.second(sent.from)
    @closed_files[day].has(sent) or seconds > @slack_on(sent.name, day)
  })

  Model { ..self, accepted }
}

// Takes the change back if a closed day would have a gap that its totals don't explain.
fn Model.change_terms(edit self, name: Name, terms: Terms) -> Bool {
  before = replace(edit @terms[name], terms)
  for day in 0..@closed.size {
    if @without_later_short_files(day).is_unbroken(name, day) { continue }
    if @closed[day].any(row => row.name == name.name and row.is_waived) { continue }
    @terms[name] = before
    return false
  }

  true
}

fn Model.close_days(edit self) {
  while @open_from() + 4 <= @now and not Name.all.any(name => @blocks(name, @closed.size)) {
    day = @closed.size
    if @listed.any(((_, sent)) => sent.from.floor_div(4) == day) { return }
    var rows = List<Row>()
    for name, _ in @terms {
      files = @accepted.filter(sent => sent.name == name and sent.from.floor_div(4) == day)
      if files.is_empty() and not [0, 1, 2, 3].any(slot => @serves(name, 4 * day + slot)) {
        continue
      }

      (records, is_unbroken) = (files.sum(sent => sent.records), @is_unbroken(name, day))
      rows.push(Row {
        name: name.name,
        files: files.size,
        records,
        is_unbroken,
        is_waived: not is_unbroken,
      })
    }

    @closed.push(rows)
    @closed_slacks.push(@slacks)
    @closed_files.push(@accepted)
  }
}

fn Model.next_file(self, name: Name, length: Length) -> Sent? {
  terms = try @terms.get(name)
  var from = @open_from()
  while @file_at(name, from) is not none
      or (from < terms.latest.since and not @serves(name, from))
      or (@serves(name, from) and not @is_missing(name, from, from / 4)) {
    from += 1
  }

  range = terms.range_at(from)
  previous = @file_at(name, from - 1)?.number else range.last
  number = if range.first <= previous < range.last { previous + 1 } else { range.first }
  Sent { name, number, from, to: from + length, records: number % 3 + 1 }
}

data Pair { real: Ledger, model: Model }

fn Pair.now(self) -> Int { @model.place.second(@model.now) }

fn Pair.admits(edit self, event: Event) -> Bool {
  @real.admit(event) catch _ { return false }
  true
}

fn Pair.waives(edit self, waiver: Waiver) -> Bool {
  @real.check_waiver(waiver, @now()) catch _ { return false }
  @admits(:waived(waiver))
}

fn decision(serial: Int, ruling: Ruling) -> Event {
  :decided(Decision { serial, name: "file", ruling, by: "Ann", reason: "I looked" })
}

fn Pair.dismiss(edit self, serial: Int) {
  expect @admits(decision(serial, :dismissed)) == @model.dismiss(serial)
}

fn Pair.releases(edit self, serial: Int) -> Text {
  accepted = @real.release(serial, @now()) catch _ { return "refused" }
  @real.admit(decision(serial, :released(accepted)))
  fate_of(accepted)
}

fn Pair.corrects(edit self, serial: Int) -> Text {
  made = @real.correction(serial) catch _ { return "refused" }
  @real.admit(decision(serial, :corrected(made)))
  original = "{made.original.file.number} {made.original.file.period.from} {made.day}"
  "{original} {made.previous else 0} {made.records_before} {made.records_after}"
}

fn fate_of(accepted: Accepted) -> Text {
  "{if accepted.is_late { "adjusts" } else { "billed in" }} {accepted.day}"
}

fn Pair.send(edit self, sent: Sent) {
  place = @model.place
  file = sample_file(sent.number, place.second(sent.from), place.second(sent.to), u8(sent.records))
  found = contents_of(sent.name.name, file)
  (verdict, outcome) = (@real.judge(found.usage, @now()), @real.outcome_of(found, @now()))
  @real.admit(:arrived(Arrival { serial: @real.arrival_count + 1, name: "file", outcome }))
  fate: Text = match verdict {
    :accept(accepted) => fate_of(accepted)
    :resend => "resent"
    :hold(_) => "held"
  }

  expect fate == @model.receive(sent)
}

fn Pair.take_step(edit self, step: Step) {
  (place, base) = (@model.place, @model.open_from())
  match step {
    :send(name, number, from, length, records) =>
      @send(Sent { name, number, from: base + from, to: base + from + length, records })
    :send_next(name, length) => if @model.next_file(name, length) is some(sent) { @send(sent) }
    :send_day(name, length) => for _ in 0..5 {
      if @model.next_file(name, length) is some(sent) and sent.from <= base + 4 { @send(sent) }
    }
    :resend(which, number) => {
      sent = @model.accepted.get(Int(which) % (@model.accepted.size + 1)) else return
      @send(Sent { ..sent, number })
    }
    :send_stepped(name, length, before, after, records) => {
      next = @model.next_file(name, length) else return
      @send(Sent { ..next, from: next.from - before, to: next.to + after, records })
      expect @releases(@model.arrivals) == @model.release(@model.arrivals)
    }
    :send_ahead(name, length) => if @model.next_file(name, length) is some(next) {
      @send(Sent { ..next, number: next.number % 3 + 1, from: next.to, to: next.to + length })
    }
    :send_around_midnight(name, ends_early, starts_late, number) => {
      first = @model.next_file(name, 1) else return
      midnight = (first.from + 2).round_up(4)
      @send(Sent { ..first, to: if ends_early { midnight - 1 } else { midnight } })
      next = @model.next_file(name, 1) else return
      from = if starts_late { midnight + 1 } else { midnight }
      @send(Sent { ..next, number: number else next.number, from, to: midnight + 2 })
    }
    :send_second(name, number, is_before_midnight) =>
      @take_step(:send(name, number, if is_before_midnight { -1 } else { 0 }, 1, 1))
    :send_version(which, number, records, corrects) => {
      (file, from, to) = @model.periods.get(Int(which) % (@model.periods.size + 1)) else return
      @send(Sent { name: file.name, number, from, to, records })
      if corrects {
        expect @corrects(@model.arrivals) == @model.correct(@model.arrivals)
      }
    }
    :dismiss(which) => @dismiss(@model.serial_for(which))
    :release(which) => {
      serial = @model.serial_for(which)
      expect @releases(serial) == @model.release(serial)
    }
    :correct(which) => {
      serial = @model.serial_for(which)
      expect @corrects(serial) == @model.correct(serial)
    }
    :waive(name, offset) => {
      day = (base + offset).floor_div(4)
      waiver = Waiver { exchange: name.name, day: place.date(day), by: "Ann", reason: "lost" }
      expect @waives(waiver) == @model.waive(name, day)
    }
    :enroll(name, range, offset) => {
      counter = Counter { first: range.first, last: range.last }
      enrollment = Enrollment { exchange: name.name, counter, since: place.second(base + offset) }
      expect @admits(:enrolled(enrollment)) == @model.enroll(name, range, base + offset)
    }
    :retire(name, offset) => {
      retirement = Retirement { exchange: name.name, until: place.second(base + offset) }
      expect @admits(:retired(retirement)) == @model.retire(name, base + offset)
    }
    :pause(name, range, offset, slots) => {
      @take_step(:retire(name, offset))
      if Nearby.of(offset + slots) is some(since) { @take_step(:enroll(name, range, since)) }
    }
    :redate(name, offset) => {
      redating = Redating { exchange: name.name, since: place.second(base + offset) }
      expect @admits(:redated(redating)) == @model.redate(name, base + offset)
    }
    :renumber(name, range, offset) => {
      counter = Counter { first: range.first, last: range.last }
      since = offset.map(slots => base + slots)
      renumbering = Renumbering {
        exchange: name.name,
        counter,
        since: since.map(slot => place.second(slot)),
      }

      expect @admits(:renumbered(renumbering)) == @model.renumber(name, range, since)
    }
    :limit(name, longest) => {
      limit = Limit { exchange: name.name, seconds: longest.seconds }
      expect @admits(:limited(limit)) == @model.limit(name, longest.seconds)
    }
    :slack(name, seconds) => {
      setting = SlackSetting { exchange: name.name, seconds }
      expect @admits(:slack_set(setting)) == @model.set_slack(name, seconds)
    }
    :wait(length) => @model.now += length
  }
}

fn Pair.close_days(edit self) {
  @model.close_days()
  while @real.closing(@now()) is some(closing) { @real.admit(:closed(closing)) }
  closed = @real.closings.map(closing => closing.totals.map(total => Row {
    name: total.exchange,
    files: total.files,
    records: total.records,
    is_unbroken: total.is_unbroken,
    is_waived: total.waiver is not none,
  }))

  expect closed == @model.closed
}

// Whoever holds a day up is asked for something once it's over, and nobody else ever is.
fn Pair.check_holes(self) {
  for day in @model.closed.size..(@model.closed.size + 3) {
    bounds = @real.day(@model.place.date(day))
    for name, _ in @model.terms {
      is_asked = not @real.exchanges[name.name].holes_to_request([bounds], @now()).is_empty()
      if is_asked or 4 * day + 4 <= @model.now { expect is_asked == @model.blocks(name, day) }
    }
  }
}

fn Pair.check_closed_runs(self) {
  for closing in @real.closings {
    for name, exchange in @real.exchanges {
      expect closing.was_broken(name) or exchange.is_unbroken(closing.day)
    }
  }
}

fn Pair.check_list(self) {
  expect @real.listed().map(file => file.serial) == @model.listed.map(((serial, _)) => serial)
}

// With a backlog, the clock is so far ahead that it holds nothing up. Held files keep days open,
// so in half the runs each is dismissed at once.
test "the ledger agrees with the model" (
  place: Place,
  has_backlog: Bool,
  starts_with_b: Bool,
  dismisses_all: Bool,
  first_limit: Longest?,
  first_slack: Small?,
  steps: List<Step>,
) {
  real = Ledger.new(ledger.opening(place.zone, place.date(0)))
  var pair = Pair { real, model: Model { place, now: if has_backlog { 80 } else { 3 } } }
  pair.take_step(:enroll(:a, :usual, 0))
  if first_limit is some(longest) { pair.take_step(:limit(:a, longest)) }
  if first_slack is some(seconds) { pair.take_step(:slack(:a, seconds)) }
  if starts_with_b { pair.take_step(:enroll(:b, :usual, 0)) }
  for step in steps.first_items(100) {
    pair.take_step(step)
    while dismisses_all and pair.model.listed.first() is some((serial, _)) { pair.dismiss(serial) }
    pair.close_days()
    pair.check_holes()
    pair.check_closed_runs()
    pair.check_list()
  }
}
