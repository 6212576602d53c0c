// intake FOLDER COMMAND
//
// Reads the command line, and turns each failure into a message and an exit code.
import cli
import io
import system
import time { Date }
import ./decisions
import ./events {
  Decision, Enrollment, Event, Limit, Statement, Redating, Renumbering, Retirement, Ruling,
  SlackSetting, Waiver,
}
import ./folders { Folders }
import ./handover
import ./journal { Journal }
import ./ledger { Ledger, Misfit, Refusal }
import ./reports
import ./runs { Counter }
import ./slack { max_slack }
import ./times { Second }
import ./usage { ExchangeName, FileNumber }
import ./watcher

// Accounts for every usage file that telephone exchanges deliver to FOLDER/inbox.
data Options { folder: cli.File, command: Command }

type Command =
  | init(Init)  // start a ledger in the folder
  // expect files from an exchange that's new or has retired
  | enroll(exchange: ExchangeName, Enroll)
  | renumber(exchange: ExchangeName, Renumber)  // change the range of an exchange's counter
  | retire(exchange: ExchangeName, time: Moment)  // expect no files from that time on
  | redate(exchange: ExchangeName, time: Moment)  // move the start of its latest term of service
  | limit(exchange: ExchangeName, duration: LongestPeriod)  // hold its files that are longer
  | slack(exchange: ExchangeName, duration: SlackTime)  // forgive this much time between its files
  | watch(Settling)  // take files as they settle, and close days, until stopped
  | once(Settling)  // do that for what's in the inbox now, and exit
  | status  // print how far each exchange has got
  | holes  // print the holes to request again, as CSV
  | waive(exchange: ExchangeName, date: Date, Waive)  // let a day close over an exchange's holes
  | held  // print the held files that await a decision, as CSV
  | dismiss(serial: Int, Decide)  // set a held file aside for good
  | release(serial: Int, Decide)  // judge a held file again, and hand it on
  | correct(serial: Int, Decide)  // take a held file as the new version of an accepted one
  | day(date: Date)  // print a day's totals and adjustments
  | history  // print all that the ledger has recorded

data Init {
  first_day: Date,  // the first billing day
  zone: Text,       // the time zone whose midnight ends a day, such as Europe/London
}

data Enroll {
  first: FileNumber = 1,  // the number that its counter starts from
  last: FileNumber,  // the number after which its counter wraps
  since: Moment?,  // when it entered service, if later than the first open day and its retirement
} where first < last, "--first has to be below --last"

data Renumber {
  first: FileNumber,  // the number that its counter starts from
  last: FileNumber,   // the number after which its counter wraps
  since: Moment?,     // leave the files that start before this time with the range that they have
} where first < last, "--first has to be below --last"

data Settling {
  settle: SettleTime = 10s,  // how long a file has to stay unchanged before it's taken
}

data Waive {
  by: Statement,      // who decided
  reason: Statement,  // why the files will never come, or aren't worth waiting for
}

data Decide {
  by: Statement,      // who decided
  reason: Statement,  // why
}

type SettleTime = Duration where it >= 0s

type LongestPeriod = Duration
  where it > 0s and it.round_down(1s) == it, "must be a whole number of seconds, above zero"

type SlackTime = Duration
  where 0s <= it and it.seconds() <= max_slack and it.round_down(1s) == it,
    "must be a whole number of seconds, from 0s to 60s"

Options is cli.Cli { folder as "FOLDER", command as "COMMAND" }
Init is cli.Cli { first_day as "--first-day DATE", zone as "--zone NAME" }
Waive is cli.Cli { by as "--by NAME" }
Decide is cli.Cli { by as "--by NAME" }
Enroll is cli.Cli { since as "--since TIME" }
Renumber is cli.Cli { since as "--since TIME" }

fn init(layout: Folders, options: Init) {
  opening = ledger.opening(options.zone, options.first_day)
  layout.create()
  journal.create(layout, opening)
}

// Records an operator's decision, and prints it.
fn record<E>(layout: Folders, decide: fn(Ledger, Second) -> Event fails E) {
  var log = Journal.open(layout)
  if log.record((known, now) => decide(known, now)) is some(event) {
    Console.print(reports.describe(event))
  }
}

fn second_of(moment: Moment) -> Second { times.of(moment) else fail Refusal.bad_time }

fn enroll(layout: Folders, exchange: ExchangeName, options: Enroll) {
  counter = Counter { first: options.first, last: options.last }
  record(layout, (known, _) => {
    since = if options.since is some(moment) {
      second_of(moment)
    } else {
      known.earliest_start(exchange)
    }

    :enrolled(Enrollment { exchange, counter, since })
  })
}

fn renumber(layout: Folders, exchange: ExchangeName, options: Renumber) {
  counter = Counter { first: options.first, last: options.last }
  since = options.since.map(moment => second_of(moment))
  record(layout, (_, _) => :renumbered(Renumbering { exchange, counter, since }))
}

fn waive(layout: Folders, waiver: Waiver) {
  record(layout, (known, now) => {
    known.check_waiver(waiver, now)
    :waived(waiver)
  })
}

// Records a decision on a held file, and leaves the watcher to move it.
fn decide<E>(
  layout: Folders,
  serial: Int,
  options: Decide,
  rule: fn(Ledger, Second) -> Ruling fails E,
) {
  record(layout, (known, now) => {
    held = known.listed_file(serial)
    ruling = rule(known, now)
    decisions.prepare(layout, known, held, ruling)
    :decided(Decision { serial, name: held.name, ruling, by: options.by, reason: options.reason })
  })
}

fn print_report<E>(layout: Folders, report: fn(Ledger) -> Text fails E) {
  Console.print(report(Journal.open(layout).ledger).trim_end())
}

fn print_history(layout: Folders) {
  _ = Journal.read_and_recover(layout, entry => {
    Console.print("{times.format(entry.at)} {reports.describe(entry.event)}")
  })
}

fn run(layout: Folders, command: Command) {
  match command {
    :init(options) => init(layout, options)
    :enroll(exchange, options) => enroll(layout, exchange, options)
    :renumber(exchange, options) => renumber(layout, exchange, options)
    :retire(exchange, moment) =>
      record(layout, (_, _) => :retired(Retirement { exchange, until: second_of(moment) }))
    :redate(exchange, moment) =>
      record(layout, (_, _) => :redated(Redating { exchange, since: second_of(moment) }))
    :limit(exchange, duration) =>
      record(layout, (_, _) => :limited(Limit { exchange, seconds: duration.seconds() }))
    :slack(exchange, duration) =>
      record(layout, (_, _) => :slack_set(SlackSetting { exchange, seconds: duration.seconds() }))
    :watch(options) => watcher.run(layout, options.settle, :keep_watching)
    :once(options) => watcher.run(layout, options.settle, :once)
    :waive(exchange, day, Waive { by, reason }) =>
      waive(layout, Waiver { exchange, day, by, reason })
    :dismiss(serial, options) => decide(layout, serial, options, (_, _) => :dismissed)
    :release(serial, options) =>
      decide(layout, serial, options, (known, now) => :released(known.release(serial, now)))
    :correct(serial, options) =>
      decide(layout, serial, options, (known, _) => :corrected(known.correction(serial)))
    :status => print_report(layout, known => reports.status(known, times.now()))
    :holes => print_report(layout, known => reports.holes_csv(known, times.now()))
    :held => print_report(layout, known => reports.held_csv(known))
    :day(date) => print_report(layout, known => reports.day(known, date))
    :history => print_history(layout)
  }
}

fn main() -> u8 {
  options = cli.read<Options>("intake") catch e { return cli.report(e) }
  run(Folders { top: options.folder.path() }, options.command) catch e {
    message: Text = match e {
      Refusal(refusal) => refusal.message
      decisions.Refusal(refusal) => refusal.message
      Misfit(misfit) => "that file would still be held, because {misfit.reason}"
      journal.Fault(fault) => fault.text()
      handover.Fault(fault) => fault.text()
      io.Error(error) => error.unquoted()
    }

    return io.report(1, "intake: {system.unquoted_line(message)}")
  }

  0
}
