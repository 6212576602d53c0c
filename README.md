# intake

Telephone exchanges deliver numbered usage files to a billing group. The numbers wrap around, exchanges
restart, and old files are sent again under new names, so it's easy to lose calls or to bill them twice.

`intake` watches the folder where those files arrive. It hands each new file on to billing once, sets
copies aside, and lists what's missing so that you can request it again. When a day is fully accounted
for, it gives billing that day's totals. It runs on Linux. Its main rules are [proved](#whats-proved),
and its handling of files is [only tested](#whats-only-tested).

## Words used here

- A **usage file** is a header line, and then one line for each record. The header gives the exchange,
  the file's number, its count of records, and its **period**, which is the time that it covers. Each
  period begins where the one before it ends. No file's bytes are ever changed.
- A file for a new period is **accepted**, and handed on for the day in which it starts.
- A **resend** has an accepted file's exchange, period and records, under any name or number. It's set
  aside. Lines may end in LF or CRLF, which count the same when records are compared.
- A file that's malformed or doesn't fit is **held**. It's **listed** while it awaits a person's
  decision to dismiss it, release it to billing, or take it as a correction.
- A **correction** is a new version of an accepted file. Billing first gets a **notice** of what it
  replaces.
- Every file that's taken in gets the next **serial**, such as #3, whatever its own number.
- You **enroll** an exchange to say that it owes files, and what range of numbers its counter has. That
  begins a **term** of service, which lasts until you **retire** it.
- An exchange's **run** is its accepted files in one term, in the order of their periods. A **hole** is
  a place in it where time is missing or a number is wrong. A run without one is **unbroken**.
- An exchange's **limit** is the longest period that one of its files may state. Its **slack** is how
  many seconds it may leave between two files without making a hole.
- A **waiver** is a person's recorded permission for one day to close over one exchange's holes.
- A day is **open** until it **closes**, which makes its totals final. That happens when every exchange
  has an unbroken run past midnight or a waiver, and no listed file starts in that day.
- A file that comes after its day has closed is **late**, and goes into a separate **adjustment**.
- The **ledger** is the file in which the program records all of this.

## Trying it

Build it with `stet release -o out/intake`, and put out/ on your PATH. Every command begins with the
folder to work in, which here is `billing`. Type each line that follows a `$`.

Start a ledger, and enroll an exchange whose numbers run from 1 to 9999:

    $ intake billing init --first-day 2026-03-01 --zone Europe/London
    $ intake billing enroll LON1 --last 9999
    LON1 enrolled from 2026-03-01T00:00:00Z, with numbers 1-9999

Deliver file 9999 twice, and then file 2. `once` takes the files that are in the inbox, when they've
stayed unchanged for the `--settle` time, and exits:

    $ usage() { printf 'USAGE exchange=LON1 number=%s from=%s to=%s records=1\na call\n' "$@"; }
    $ usage 9999 2026-03-01T00:00:00Z 2026-03-01T08:00:00Z > billing/inbox/first
    $ usage 9999 2026-03-01T00:00:00Z 2026-03-01T08:00:00Z > billing/inbox/first-again
    $ usage 2 2026-03-01T16:00:00Z 2026-03-02T08:00:00Z > billing/inbox/third
    $ intake billing once --settle 1s
    #1 first: LON1 file 9999 (2026-03-01T00:00:00Z to 2026-03-01T08:00:00Z) is billed in 2026-03-01
    #2 first-again: LON1 file 9999 (2026-03-01T00:00:00Z to 2026-03-01T08:00:00Z) is a resend
    #3 third: LON1 file 2 (2026-03-01T16:00:00Z to 2026-03-02T08:00:00Z) is billed in 2026-03-01

Two files are now in billing/out/2026-03-01/. The day stays open, because file 1 is missing after the
wrap. The last row here says that the next day is still waiting for whatever follows file 2:

    $ intake billing holes
    exchange,kind,from,to,previous,next,missing
    LON1,gap,2026-03-01T08:00:00Z,2026-03-01T16:00:00Z,9999,2,1
    LON1,awaited,2026-03-02T08:00:00Z,,2,,

If file 1 can't be had, record a waiver, and the day closes:

    $ intake billing waive LON1 2026-03-01 --by Ann --reason 'the tape was lost'
    LON1 waived for 2026-03-01 by Ann: the tape was lost
    $ intake billing once
    2026-03-01 closed with 2 files and 2 records

If it turns up after all, it goes into an adjustment, and the day's totals stay as they were:

    $ usage 1 2026-03-01T08:00:00Z 2026-03-01T16:00:00Z > billing/inbox/second
    $ intake billing once --settle 1s
    #4 second: LON1 file 1 (2026-03-01T08:00:00Z to 2026-03-01T16:00:00Z) adjusts 2026-03-01
    $ intake billing day 2026-03-01
    2026-03-01 is closed, with 2 files and 2 records
    exchange  files  records  run
    LON1          2        2  waived by Ann: the tape was lost
    Adjustments, of 1 file and 1 record
    LON1 file 1 (2026-03-01T08:00:00Z to 2026-03-01T16:00:00Z) has 1 record

## Running it in production

Enroll every exchange, and then leave `intake billing watch` running under a supervisor that restarts
it. This is the watcher, which does what `once` does in a round every few seconds. It exits with 1 if
the disk fails, and carries on when it's started again.

All the other commands but `once` work beside the watcher, and `intake --help` lists them. `status`
shows how far each exchange has got, and `history` prints all that the ledger has recorded.

A refused command exits with 1 and records nothing, and a wrong command line exits with 2. **But a
command that ends in a disk error may have been recorded,** though it also exits with 1. `history` shows
whether it was, once the disk works again.

## The folder

The whole folder has to be on one file system, and none of these paths may be a link to somewhere
outside it.

| Path | What's there |
|-|-|
| inbox/ | Deliveries. A file is taken once it's been unchanged for `--settle` (10s), and no writer is seen to have it open |
| out/DAY/ | Files to bill. Billing may take any whose name doesn't begin with a dot, here and in the next two |
| closed/DAY.json | A closed day's totals. It appears after all of that day's files |
| adjustments/DAY/ | Files that came after their day had closed, and corrections with their notices |
| resent/ | Copies of files that were handed on before |
| held/ | Files that are malformed or don't fit. `held` says why |
| dismissed/ | Held files that someone has decided not to bill |
| holes.csv | What to request again |
| ledger, ledger.end, work/ | The program's own. Never edit the ledger, or go back to an older copy: it's the only memory of what's been billed |

Once a file, a notice or totals have appeared, billing may move or remove them, put a dot before the
name, or make a mark with that name. Such names are left alone. Billing mustn't make or touch a name
that has `.intake-pending` in it, since that's a file on its way in.

## Holes

A file's period places it, and its number confirms that nothing is missing. If no time is missing,
a counter that goes back to its first number has wrapped or been reset, and neither is a hole.
Request a hole by its times. The numbers beside them may not be all that's missing, since a whole
lap or a restart can lie inside it.

| Kind | Meaning |
|-|-|
| gap | Numbers and time are both missing |
| restart | The counter started again in the missing time, so more may be missing than is listed |
| silence | More time than the slack is missing, but no number is. The exchange was idle, or a whole lap of numbers is lost |
| skip | The number is wrong, though no time is missing |
| start | A term's first file doesn't reach back to the term's start |
| awaited | A day is over, and the exchange hasn't reached past its midnight, or up to its retirement |

## Deciding on held files

A file that isn't a resend is held if:

- It's malformed or cut short, or the program isn't allowed to read it.
- It overlaps an accepted file.
- Its exchange isn't enrolled or wasn't in service, or its number is out of range.
- Its period is longer than the limit, ends over an hour in the future, or starts over 24 hours before
  its exchange entered service.

`held` prints the listed files, as CSV. One that wasn't read as whole and well-formed has no period, and
shows only its serial and the reason. A file leaves the list by a decision. It also leaves once it would
be judged a resend, and then it stays in held/. Moving it by hand doesn't take it off.

A listed file keeps open the day in which its stated period starts, even under a waiver, and even if
its exchange isn't enrolled. `day` names those serials. One that has no period, or starts before the
first open day, holds up nothing. If you mend a file and deliver it again, its entry stays on the list
until you dismiss it, unless you left its exchange, period and records as they were.

A listed file gets one decision, which takes `SERIAL --by NAME --reason TEXT`, prints one line and
shows in `history`. The file has moved by the end of the watcher's next round, or of the next `once`.

- `dismiss` moves it to dismissed/, and succeeds even if it has gone. That excuses no hole. Any
  copies stay listed, and a later copy is judged afresh.
- `release` judges it again by its exchange's present settings, and hands it on. It's refused, with
  the reason, if the file would still be held. But it forgives a clock step: accepted files may cover
  up to 60 seconds at its start and up to 60 at its end, if what's left is one stretch. The file is
  then judged, named, dated and placed as if it had stated that stretch, and its bytes don't change.
  Its copies and corrections are recognized by either period. It's refused if it has records, and
  they're those of any version of a file that it overlaps.
- `correct` takes a file that has an accepted file's exchange and period as a new version of it,
  whatever its number or the limit. It goes into the adjustments of the original's day, open or
  closed, under the original's name with `_c` and its serial before `.usage`. A notice appears there
  first, named alike but ending in `.json`, with `replaces` (the name of the version before it),
  `records_before` and `records_after`. The run and the day's totals don't change, and `day` counts it
  among the adjustments as one file and the difference in records, which may be negative. Copies of
  every version are resends. It's refused if it has records, and they're those of the latest version
  of another of that exchange's files, on any day. The refusal names the earliest such file by its
  number and period, and the held one stays listed.

`release` and `correct` refuse a file that has no period, has gone, has changed by any byte since it
was held, or is seen to be open for writing. Billing gets a checked copy with the same permissions,
which waits in work/ for the watcher. So whoever decides has to be able to write there, and later
changes in held/ make no difference.

A wrong correction is put right by another. Deliver the right records under the same exchange and
period, and `correct` that file once it's held. Its notice tells billing that it replaces the wrong
version. Its records have to differ from those of every earlier version, or it's set aside as a
resend, so to go back to one, put its records in another order. Changing the header or the line
ends isn't enough. If there's no other order, as with one record or none, you have to settle it with
billing yourself.

## Putting an exchange's terms right

Each of these prints one line, and shows in `history`. None of them changes a closed day, or takes a
file out of held/. To have a held file judged again, `release` it.

- `limit EXCHANGE DURATION` sets the longest period that a file may state, such as `30m` or `96h`.
  It's 26 hours at first. A longer file is held.
- `enroll` of an exchange that has a retirement on record begins another term of service. That starts
  at the retirement or the first open day, whichever is later, unless `--since` is later still. Its
  range applies to the files that start from the retirement on, and its limit, slack, files and
  waivers carry over. Each term owes its own run, which may begin with any number in range. Nothing is
  owed between terms, and a file that's wholly there is held. One row of a day's totals, and one
  waiver, cover all its terms. **`enroll` makes the retirement before it final,** even a mistyped one,
  so check that date first.
- `retire EXCHANGE TIME` ends the latest term, or moves its end.
- `redate EXCHANGE TIME` moves the start of the latest term, earlier or later. It's refused if the old
  or the new start is before the first open day, if TIME is before the previous term's retirement or
  after this term's own, or if an accepted file would be left wholly out of service.
- `renumber EXCHANGE --first N --last N` changes the counter's range for all time, or with
  `--since TIME` for the files that start then or later. Whether one file follows another is judged by
  the later one's range. It's refused if an accepted file would be out of range, or a closed day's
  unbroken run would break.

## Slack

When an exchange's clock steps forward, its next file starts a little late. `slack EXCHANGE DURATION`
allows for that, in whole seconds from `0s`, as it is at first, to `60s`. It prints one line, and shows
in `history`.

If a file starts no more than the slack after the one before it ends, the time between them is
forgiven. It's no hole and needs no waiver, and the day closes as unbroken. No file's name, day or
bytes change.

- Each stretch is measured alone and whole. It may touch or span midnight, and the day then closes
  once the later file has come.
- Both files have to be in one term. Time before a term's first file, or after its latest, is owed.
- The later file has to have the next number, or wrap from the last to the first. So only a `silence`
  is forgiven, and never a `gap` or a `restart`.
- A file that overlaps another is still held for a release.

You can always raise or lower it. That applies at once to every open day, and to the files that are
already accepted there. A closed day keeps the slack that it closed with. If a file turns up in time
that a closed day was forgiven, it's handed on as usual, and that day's run stays unbroken.

## If the ledger is damaged

ledger.end says how far the ledger went when anything was last acted on or reported. If any of that is
lost, every command says so, exits with 1 and changes nothing. Put the whole ledger back, and it
carries on. An entry that a kill or a power cut left unfinished needs no help. ledger.end is made with
the ledger's permissions, so if you change one's, change the other's.

A ledger with no ledger.end is taken as it stands, less an unfinished last line, and is guarded from
the next `once`, `watch` or command that records something. So these losses aren't noticed, and a resend
can then be billed again, or a day closed again:

- Putting back an older ledger together with its ledger.end, as with a whole folder from a backup.
- A loss while ledger.end is missing. If that file is reported as damaged, remove it only once you're
  sure that the ledger is whole.

## What it won't notice

- **A wrong period within the limit goes unnoticed.** The file is billed, a day can close on it as
  unbroken, and the real files for that time are held. So keep each exchange's limit close to the
  length of its files.
- **The same records under a new period are billed again.** A resend is only recognized if it states
  the period that the original did, or that it was released for.
- **Calls that an exchange failed to record in forgiven time go unnoticed.** So keep its slack close
  to the size of its clock's steps.

## Size

A day's backlog from 100 exchanges (9,700 files, 1 GB) took about 10 s on a small server. The ledger
is never trimmed, and each command reads all of it as it starts. After a year at that rate it's 1 GB,
and reading it takes about 7 s and 250 MB of memory. Leave room for a second copy of it, and of the
largest usage file, which may be made after a crash. A file that's released or corrected is there twice
until it has moved, and the watcher and other commands wait while it's copied, for about 3 s a GB.

## What's proved

The compiler proves the rules below, for any files and commands in any order. They're about what the
ledger decides. Reading a file or a command, passing it to the ledger, and saving and acting on the
answer are only tested. The proofs suppose that the ledger's file has lost no entry, take the time
zone's midnights and the clock as given, and don't rule out a panic.

Records are only compared as a whole, by their hash, so nothing here stops one call from being in two
different files. That comparison, and how it treats line ends, is only tested. A released file's period
is the stretch that it was released for.

Files:

- No second of an exchange's time is accepted twice, and an accepted file is never forgotten.
- A file is judged a resend exactly when it has an accepted file's exchange and period, and the
  records of any version of it. The period that a released file stated counts too. A resend stays one
  for good, and only a decision gives an accepted file another version.
- A file for a new period is accepted whatever numbers were used before, if its exchange is enrolled
  and in service, its number is in the range for its start, it ends at most an hour from now, it
  starts at most 24 hours before its term of service, and it's within the limit.
- A file that's longer than its exchange's limit at the time isn't accepted. The limit is 26 hours
  until that exchange's own `limit` changes it.
- A file that starts on or after the first billing day gets the day in which it starts. It's late
  exactly when it starts before the first open day. Apart from corrections, the adjustments are just
  the late files.

Held files:

- A file that's held is listed until it gets a decision or would be judged a resend. Only
  a listed file gets a decision, it gets one at most, and it can always be dismissed.
- A release takes at most 60 seconds off each end of the period that the file states, and changes
  nothing else. What's left has to be acceptable as a new file. If the file has records, they differ
  from those of every version of each file that it overlaps.
- A listed file qualifies as a correction exactly when it has an accepted file's exchange and period,
  and either has no records, or has other records than the latest version of each of that exchange's
  files. The correction is for the day in which that file starts, and changes no run and no totals.
- What a release or a correction hands on was no resend, and its copies then are.

Exchanges:

- An exchange is never dropped. Its terms and its ranges change only by its own `enroll`, `retire`,
  `redate` and `renumber`, it gains a file only by that file's arrival or release, and it loses no
  waiver.
- Terms never overlap, only the latest can change, and its start only moves within the open days. A
  new range leaves the files that start before its time with the range that they had.
- An exchange can't be retired before the end of a file that's already been accepted. No command puts
  such a file's number out of range, or leaves it wholly out of service.
- A retired exchange can always be enrolled again, though not for a day that has closed. That the
  default start is the earliest allowed is only tested.
- An exchange's slack is zero until its own `slack` changes it, for just the days that haven't closed.
  That's never refused if it's enrolled. It changes no accepted file, nor whether a file would then be
  accepted, nor for which day.

Days:

- A day closes only if each exchange has a waiver for it, or an unbroken run in each of its terms,
  past midnight or up to its retirement. The totals show the waiver for each broken run, and a waiver
  is refused until its day is over.
- The only time that an unbroken run can lack is what's forgiven. Time is forgiven exactly when it's
  between two neighboring files of one term that are no more than the slack apart, and whose numbers go
  up by one or wrap from the last to the first. The slack is never over 60 seconds, and at zero it
  forgives nothing.
- No day closes while a listed file starts in it. That leaves out a file that's cut short or otherwise
  malformed, whatever period its header states.
- The first open day can always close once it's over, if some exchange is enrolled, every run is
  unbroken or waived, and no listed file starts in it.
- A closed day's totals never change in the ledger.

Two more are proved of a new ledger, and of every entry that's added to it:

- A run that was unbroken when its day closed stays so, whatever files and commands come later. The
  day keeps the slack that it closed with. Its run ignores a file that later turns up in forgiven
  time, even one whose number doesn't fit.
- A closed day's totals give each exchange the count and the records of exactly the files that were
  accepted for that day and weren't late.

If you've upgraded, [the last section](#upgrading-from-an-earlier-version) says what the proofs leave
out.

## What's only tested

Tests check the following, but no proof does:

- Reading a file, checking its count, finding midnight in a time zone, dating a file from before the
  first billing day, listing the holes, and that other fair commands aren't refused. The ledger is
  compared with a plain model on all its events, in six zones, with times one second either side of
  midnight.
- That a fair release or correction isn't refused, that a release takes off just the time that's
  covered, what a notice says, and the counts in `status` and `day`.
- That forgiven time isn't listed as a hole, and that the file after it keeps its name and bytes.
- Saving the ledger, writing the totals, and moving each file to the right folder exactly once, with
  one line in the ledger. That includes held/ and resent/, carrying out each decision, and a notice
  coming first. The tests simulate kills, power cuts and disk failures at file operations, including
  for a delivery that its sender didn't sync, and also kill the real program.
- Leaving alone what billing has hidden or marked.
- Waiting for a file to settle, keeping a waived day open for the files that are already in the
  inbox, carrying on without inotify, and running commands beside the watcher.

## What's checked as it runs

- After each file is read, it's checked for a writer and for a change in its size or time, and held
  if it has either. The tests change a file before each of the program's file operations. A change
  after that check isn't noticed, and nor is one that keeps the size and the time.
- The copy that a release or a correction hands on is checked against the hashes of the header and
  the records that were held.
- Each line of the ledger is checked against its checksum and the lines before it. Its end is checked
  against ledger.end. The tests cut, zero and remove it after each kind of entry.

## Finding your way in the code

A change has to pass `stet prove --thorough` and `stet test --thorough --scripts`. NOTES.md has the
rules that must always hold, and the smaller ones that this page leaves out.

| In src/ | What it does |
|-|-|
| main, reports | They read the command line, and word what's printed |
| watcher, inbox, inbox_watch | They decide when to take a file |
| handover, folders | They move each file to its place exactly once |
| readings, usage | They read a file and check it |
| decisions | It prepares a held file for the watcher, as a command decides on it |
| journal, events | They keep the ledger's file and ledger.end |
| ledger | It makes every decision, with no input or output. Each job has a part in ledger/ |
| exchange, sequence, runs, holes, service, slack | They follow one exchange's files and terms |
| proofs/ | It has the longer proofs |

Most tests run the real program on a simulated machine, with the helpers in src/scenes.tests.
src/model.tests compares the ledger with a plain model. The scripts in test/ try the built program, and
one of them runs the example above.

## Upgrading from an earlier version

Skip this section if only this version has used your folder.

- **Stop the watcher before you upgrade, and don't go back.** An earlier version may be unable to read
  the entry for a held file, a decision, a `limit`, a `slack`, a `redate` or a second term, and may take
  a `renumber --since` to be for all time.
- **Let the earlier version finish a `once` first.** Earlier versions marked a file on its way to
  billing with a dot alone, and this one takes every such name for billing's. If the earlier version was
  killed or failed instead, the last thing that it was handing on may still have its dot. Take that off
  by hand, if billing never got it.
- **A loss from a ledger that has no ledger.end yet isn't noticed,** and a resend can then be billed
  again, or a day closed again. It's guarded from this version's first `once`, `watch` or command that
  records something.
- **Files that were held before there was a list aren't listed,** and can't be given a decision.
- **Records that an earlier version read with CRLF only match the very same line ends.** Everywhere
  else CRLF and LF count alike, but of those files the ledger has just a hash of the bytes. An exact
  copy is a resend, while one with other line ends is held, and `release` and `correct` can't tell
  that it repeats them. A CRLF resend that an earlier version held stays listed, so dismiss it.
- If a file with CRLF is one that an earlier version listed, `release` and `correct` read it again, and
  refuse it if it repeats another file's records. That comparison is only tested.

What an earlier version has recorded is read back without the newer checks. So it isn't covered by the
proofs that a held file is listed, that a closed day's run stays unbroken, and that its totals are those
of exactly its files. The last of these also supposes that an upgrade doesn't move the midnight of an
open day that already has files.
