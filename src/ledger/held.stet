// Lists the held files, and decides on them. A decision goes through this file from top to bottom:
// `release` or `correction` makes the ruling, `check_records` and `check_ruling` check it, and
// `decide` applies it.
part of ledger

// A held file that has had no decision, with the name that it came with.
pub data Undecided { serial: Int, name: Text, reason: Text, contents: Contents? }

pub fn Undecided.starts_in(self, day: Day) -> Bool {
  @contents?.usage.file.period.from is some(from) and day.from <= from < day.to
}

pub spec fn Ledger.is_listed(self, serial: Int) -> Bool {
  @undecided.get(serial) is some(file)
    and if file.contents is some(contents) { not @has_handed_on(contents.usage) }
}

// A held file needs no decision once it would be judged a resend, which it then always would be.
fn Ledger.needs_decision(self, file: Undecided) -> Bool {
  found = file.contents?.usage else return true
  not @is_resend(found)
}

// Returns the held files that await a decision, by serial.
pub fn Ledger.listed(self) -> List<Undecided> {
  claim every serial, file in @undecided { result.has(file) == @is_listed(serial) }
  claim every file in result { @undecided.get(file.serial) == file }

  @undecided.values().filter(file => @needs_decision(file)).sorted_by(file => file.serial)
}

pub fn Ledger.listed_file(self, serial: Int) -> Undecided {
  claim succeeds == @is_listed(serial)

  file = @undecided.get(serial) else fail Refusal.not_listed
  if not @needs_decision(file) { fail Refusal.not_listed }
  file
}

fn Ledger.listed_usage(self, serial: Int) -> Usage {
  @listed_file(serial).contents?.usage else fail Refusal.no_period
}

// Judges a listed file again, by today's terms, and forgives it a step of its exchange's clock.
pub fn Ledger.release(self, serial: Int, now: Second) -> Accepted {
  // Only its period changes, by a minute at most at each end, and to time that's still unbilled.
  claim if succeeds {
    @undecided.get(serial)?.contents is some(contents)
      and is_placed_as(contents.usage, result.usage)
  }

  claim if succeeds { @judge(result.usage, now) == :accept(result) }

  @fit(@placed(@listed_usage(serial)), now)
}

// Returns the file as a release would place it.
fn Ledger.placed(self, found: Usage) -> Usage {
  claim if succeeds { is_placed_as(found, result) and not @repeats_records(found) }

  exchange = @exchanges.get(found.exchange) else return found
  if exchange.overlapped_file_with_records_of(found.file) is some(earlier) {
    fail Misfit { reason: "it overlaps file {earlier.number}, and has the same records" }
  }

  period = exchange.without_clock_step(found.file.period)
  Usage { ..found, file: UsageFile { ..found.file, period } }
}

spec fn is_placed_as(found: Usage, placed: Usage) -> Bool {
  (stated, stretch) = (found.file.period, placed.file.period)
  placed == Usage { ..found, file: UsageFile { ..found.file, period: stretch } }
    and stated.from <= stretch.from <= stated.from + 60
    and stated.to - 60 <= stretch.to <= stated.to
}

// It has records, and they're those of some version of a file that it overlaps.
spec fn Ledger.repeats_records(self, found: Usage) -> Bool {
  found.file.records > 0
    and @exchanges.get(found.exchange) is some(exchange)
    and any file in exchange.sequence.files {
      share_time(file.period, found.file.period) and exchange.has_version(file, found.file)
    }
}

// Takes a listed file as the new version of the accepted file that has its exchange and period.
pub fn Ledger.correction(self, serial: Int) -> Correction {
  claim succeeds
    == (@is_listed(serial)
      and @undecided[serial].contents?.usage is some(found)
      and @exchanges.get(found.exchange) is some(exchange)
      and any accepted in exchange.sequence.files {
        exchange.has_period(accepted, found.file.period)
      }
      and not @is_billed_already(found))

  claim if succeeds { @is_in_day(result.original.file.period.from, result.day) }

  found = @listed_usage(serial)
  exchange = @exchanges.get(found.exchange) else fail Refusal.no_original
  original = exchange.file_for(found.file.period) else fail Refusal.no_original
  check_not_anothers(exchange, found.file, original)
  previous = exchange.corrections.get(original.period)?.last()
  Correction {
    original: Usage { ..found, file: original },
    day: @day_of(original.period.from),
    previous: previous?.serial,
    records_before: previous?.file.records else original.records,
    records_after: found.file.records,
  }
}

// Numbers come round again, so the other file is named by its period too.
fn check_not_anothers(exchange: Exchange, version: UsageFile, original: UsageFile) {
  other = exchange.any_other_file_with_records_of(version, original) else return
  named = "file {other.number}, which covers {other.period.text()}"
  fail Misfit { reason: "billing already has its records as {named}" }
}

// It has records, and they're those of the latest version of one of its exchange's files.
spec fn Ledger.is_billed_already(self, found: Usage) -> Bool {
  found.file.records > 0
    and @exchanges.get(found.exchange) is some(exchange)
    and any file in exchange.sequence.files {
      same_records(exchange.latest_version(file), found.file)
    }
}

// Compares a held file's records again, as they've just been read. If an earlier version held it,
// what's on record doesn't say what they are without their line ends.
pub fn Ledger.check_records(self, found: Usage, ruling: Ruling) {
  match ruling {
    :dismissed => {}
    :released(_) => { _ = @placed(found) }
    :corrected(correction) =>
      check_not_anothers(@exchange(found.exchange), found.file, correction.original.file)
  }
}

// A release overlaps billed time only by a clock step, and never with that time's records. A
// correction is of the accepted file that has its exchange and period.
spec fn Ledger.is_fair(self, decision: Decision) -> Bool {
  found = @undecided.get(decision.serial)?.contents?.usage else return false
  match decision.ruling {
    :dismissed => true
    :released(accepted) => is_placed_as(found, accepted.usage) and not @repeats_records(found)
    :corrected(correction) => correction.original.exchange == found.exchange
      and @has_accepted(found.exchange, correction.original.file)
      and @exchanges[found.exchange].has_period(correction.original.file, found.file.period)
  }
}

fn Ledger.check_ruling(self, decision: Decision) {
  claim if succeeds and decision.ruling is not :dismissed { @is_fair(decision) }
  claim if succeeds and decision.ruling is :corrected(_) {
    @undecided.get(decision.serial)?.contents?.usage is some(found)
      and not @is_billed_already(found)
  }

  match decision.ruling {
    :dismissed => {}
    :released(accepted) => {
      if accepted.usage != @placed(@listed_usage(decision.serial)) { fail Refusal.out_of_turn }
      @check_day(accepted)
    }
    :corrected(correction) => if correction != @correction(decision.serial) {
      fail Refusal.out_of_turn
    }
  }
}

fn Ledger.decide(edit self, decision: Decision) {
  // What a decision hands on was no resend, and its copies then are.
  claim if succeeds and (old self).is_fair(decision) and decision.ruling is not :dismissed {
    (old @undecided).get(decision.serial)?.contents?.usage is some(found)
      and not (old self).has_handed_on(found)
      and @has_handed_on(found)
  }

  if @listed_file(decision.serial).name != decision.name { fail Refusal.out_of_turn }
  match decision.ruling {
    :dismissed => {}
    :released(accepted) => @accept_release(accepted, @listed_usage(decision.serial))
    :corrected(correction) => @add_version(correction.original, Version {
      serial: decision.serial,
      file: @listed_usage(decision.serial).file,
    })
  }

  _ = @undecided.swap_remove(decision.serial)
  @held_count -= 1
  @decisions.push(decision)
}

fn Ledger.accept_release(edit self, accepted: Accepted, found: Usage) {
  claim if succeeds and is_placed_as(found, accepted.usage) { @has_handed_on(found) }

  Usage { exchange: name, file } = accepted.usage
  spec before = self
  @accept(accepted)
  @exchanges[name].stated[file.period] = found.file.period
  proof stated_keeps_originals(before.exchanges[name], @exchanges[name], file.period)
  prove if is_placed_as(found, accepted.usage) {
    @exchanges[name].sequence.files.has(file)
      and @exchanges[name].has_period(file, found.file.period)
      and @exchanges[name].has_version(file, found.file)
  }
}

fn Ledger.add_version(edit self, original: Usage, version: Version) {
  edit exchange = @exchanges.get(original.exchange) else fail Refusal.not_enrolled
  exchange.add_version(original.file, version)
}
