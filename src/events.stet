// What the ledger records. Each event holds what was decided and not only what was seen, so the
// past reads the same after the clock, the time zone rules or this program have changed.
import json { Json }
import time { Date }
import ./calendar { Day }
import ./runs { Counter }
import ./slack { SlackSeconds }
import ./times { Length, Second }
import ./usage { Contents, ExchangeName, Usage }

pub data Entry { at: Second, event: Event }
pub Entry is Json { is_saved = true }

pub type Event =
  | enrolled(Enrollment)
  | renumbered(Renumbering)
  | retired(Retirement)
  | redated(Redating)
  | limited(Limit)
  | slack_set(SlackSetting)
  | arrived(Arrival)
  | decided(Decision)
  | waived(Waiver)
  | closed(Closing)

pub data Opening { zone: Text, first_day: Date, from: Second }
pub Opening is Json { is_saved = true }

// The exchange owes files for all the time from `since` on. If it has retired, this begins another
// term of service, and the counter is that of the files from the retirement on.
pub data Enrollment { exchange: ExchangeName, counter: Counter, since: Second }

// The range is that of every file that starts at or after `since`, or else of all the files.
pub data Renumbering { exchange: ExchangeName, counter: Counter, since: Second? = none }

// The exchange's latest term ends at `until`, in place of any end that it had.
pub data Retirement { exchange: ExchangeName, until: Second }

// The exchange's latest term starts at `since` instead.
pub data Redating { exchange: ExchangeName, since: Second }

// From now on, a file of the exchange's is held if its period is longer than this.
pub data Limit { exchange: ExchangeName, seconds: Length }

// The exchange has this slack on every day that's still open, or is yet to come.
pub data SlackSetting { exchange: ExchangeName, seconds: SlackSeconds }

// Every file that's taken from the inbox gets the next serial, starting at 1.
pub data Arrival { serial: Int, name: Text, outcome: Outcome }

// What's on record of an arrival.
pub type Outcome =
  | accepted(Accepted)
  | resent(Usage)
  | unlisted(reason: Text)  // An earlier version held it, and recorded too little for a decision.
  | listed(Held)            // It's held, and awaits a decision.

Outcome is Json { unlisted as "held" }

// It has no contents unless it was read as whole and well-formed.
pub data Held { reason: Text, contents: Contents? = none }

// A file is late if its day was already closed, and it then goes into an adjustment.
pub data Accepted { usage: Usage, day: Date, is_late: Bool }

// What a person may give as their name or their reason. It's one line, so that it can't pass for
// further lines of the history, and has nothing that a terminal would obey.
pub type Statement = Text where is_plain_line(it), "must be one line, and can't be blank"

fn is_plain_line(text: Str) -> Bool {
  is_one_line(text) and text.chars.all(char => Int(char) is not 0x7f..=0x9f | 0x2028 | 0x2029)
}

// One that's on record may be from an earlier version, which allowed more.
pub type RecordedStatement = Text where is_one_line(it), "must be one line, and can't be blank"

fn is_one_line(text: Str) -> Bool { not text.is_blank() and text.bytes.all(byte => byte >= ' ') }

// What a person has decided to do with a listed file, whose serial and name are its arrival's.
pub data Decision {
  serial: Int,
  name: Text,
  ruling: Ruling,
  by: RecordedStatement,
  reason: RecordedStatement,
}

// A released file is accepted for the part of its period that no other file covers.
pub type Ruling = dismissed | released(Accepted) | corrected(Correction)

// A new version of an accepted file, for the adjustments of that file's day.
pub data Correction {
  original: Usage,
  day: Date,
  // The serial of the correction that it replaces, unless it replaces the original.
  previous: Int?,
  records_before: Size,
  records_after: Size,
}

// A person's decision that a day may close although this exchange's run is broken.
pub data Waiver {
  exchange: ExchangeName,
  day: Date,
  by: RecordedStatement,
  reason: RecordedStatement,
}

pub data Closing { day: Day, totals: List<Total> }

pub fn Closing.was_broken(self, exchange: Str) -> Bool {
  @totals.any(total => total.exchange == exchange and not total.is_unbroken)
}

// `waiver` is only there if the run is broken.
pub data Total { exchange: Text, files: Size, records: Int, is_unbroken: Bool, waiver: Waiver? }
