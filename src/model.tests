// Compares the ledger with a slow, plain model of the rules. Time goes in shifts, of which a day
// has three, from the start of 1970. Counters run from 1 to 3, so they wrap all the time.
import time { Date }
import ./events { Arrival, Enrollment, Waiver }
import ./ledger { Ledger }
import ./runs { Counter }
import ./samples { date, sample_file }
import ./usage { Usage }

const shift_seconds = 8 * 3600
const days = 6

// Late enough that no file is from the future.
const now = 1000 * shift_seconds

type Name = a | b
type Small = Int where 1 <= it <= 3
type Shift = Int where 0 <= it < 3 * days

data Sent { name: Name, number: Small, from: Size, shifts: Small, records: Small }

type Step =
  | send(Name, number: Small, from: Shift, shifts: Small, records: Small)
  | send_next(Name, shifts: Small)  // Random files alone would seldom make a run.
  | resend(which: u8)
  | waive(Name, days_ahead: Small)

data Model {
  accepted: List<Sent> = [],
  waivers: List<(Name, Int)> = [],
  closed: List<Int> = [],  // Each closed day's count of records.
}

fn Model.file_at(self, name: Name, shift: Int) -> Sent? {
  @accepted.first_where(sent => sent.name == name and sent.from <= shift < sent.from + sent.shifts)
}

fn Model.is_unbroken(self, name: Name, day: Int) -> Bool {
  for shift in (3 * day)..(3 * day + 3) {
    this = @file_at(name, shift) else return false
    next = @file_at(name, shift + 1) else return false
    if next != this and next.number != this.number + 1 and next.number != 1 { return false }
  }

  true
}

fn Model.blocks(self, name: Name, day: Int) -> Bool {
  not @is_unbroken(name, day) and not @waivers.has((name, day))
}

fn Model.receive(edit self, sent: Sent) -> Text {
  if @accepted.any(earlier => Sent { ..earlier, number: sent.number } == sent) { return "resent" }
  for shift in sent.from..(sent.from + sent.shifts) {
    if @file_at(sent.name, shift) is not none { return "held" }
  }

  @accepted.push(sent)
  day = sent.from / 3
  if day < @closed.size { "adjusts {day}" } else { "billed in {day}" }
}

fn Model.close_days(edit self) {
  while not Name.all.any(name => @blocks(name, @closed.size)) {
    day = @closed.size
    @closed.push(@accepted.filter(sent => sent.from / 3 == day).sum(sent => sent.records))
  }
}

fn Model.next_file(self, name: Name, shifts: Small) -> Sent {
  var from: Size = 3 * @closed.size
  while @file_at(name, from) is not none { from += 1 }
  number = if @file_at(name, from - 1) is some(before) { before.number % 3 + 1 } else { 1 }
  Sent { name, number, from, shifts, records: shifts }
}

fn date_of(day: Int) -> Date {
  date("1970-01-01").plus_days(day) else panic("that's a date")
}

fn receive(edit real: Ledger, sent: Sent) -> Text {
  (from, to) = (sent.from * shift_seconds, (sent.from + sent.shifts) * shift_seconds)
  file = sample_file(sent.number, from, to, u8(sent.records))
  outcome = real.judge(Usage { exchange: sent.name.name, file }, now)
  real.admit(:arrived(Arrival { serial: real.arrivals + 1, name: "file", outcome }))
  match outcome {
    :accepted(accepted) =>
      "{if accepted.is_late { "adjusts" } else { "billed in" }} {accepted.day.day_number()}"
    :resent(_) => "resent"
    :held(_) => "held"
  }
}

fn waive(edit real: Ledger, name: Name, day: Int) -> Bool {
  waiver = Waiver { exchange: name.name, day: date_of(day), by: "Ann", reason: "lost" }
  real.check_waiver(waiver, now) catch _ { return false }
  real.admit(:waived(waiver)) catch _ { return false }
  true
}

fn take_step(edit real: Ledger, edit model: Model, step: Step) {
  sent = match step {
    :send(name, number, from, shifts, records) => Sent { name, number, from, shifts, records }
    :send_next(name, shifts) => model.next_file(name, shifts)
    :resend(which) => copy (model.accepted.get(Int(which) % (model.accepted.size + 1)) else return)
    :waive(name, days_ahead) => {
      day = model.closed.size + days_ahead - 1
      expect waive(edit real, name, day) == model.blocks(name, day)
      if model.blocks(name, day) { model.waivers.push((name, day)) }
      return
    }
  }

  expect receive(edit real, sent) == model.receive(sent)
}

test "the ledger agrees with the model" (steps: List<Step>) {
  var real = Ledger.new(ledger.opening("UTC", date_of(0))), model = Model {}
  for name in Name.all {
    counter = Counter { first: 1, last: 3 }
    real.admit(:enrolled(Enrollment { exchange: name.name, counter, since: 0 }))
  }

  for step in steps.first_items(100) {
    take_step(edit real, edit model, step)
    model.close_days()
    while real.closing(now) is some(closing) { real.admit(:closed(closing)) }
    expect real.closings.map(closing => closing.totals.sum(total => total.records)) == model.closed

    // Whoever holds a day up is asked for something, and nobody else is.
    for day in model.closed.size..(model.closed.size + 3) {
      for name in Name.all {
        requested = real.exchanges[name.name].holes_to_request([real.day(date_of(day))], now)
        expect requested.is_empty() != model.blocks(name, day)
      }
    }
  }
}
