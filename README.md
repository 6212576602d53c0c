# intake

Accounts for every usage file that telephone exchanges deliver to a billing group. It places each
settled file in its exchange's sequence, hands it on once, lists the holes to request again, and
closes a billing day when every exchange has an unbroken run past midnight or a recorded waiver.
It runs on Linux.

## Trying it

Build it with `stet release -o out/intake`, and put out/ on your PATH. A usage file is a header
line, and then one line for each record. Each period begins where the one before it ends.

    intake billing init --first-day 2026-03-01 --zone Europe/London
    intake billing enroll LON1 --last 9999

    usage() { printf 'USAGE exchange=LON1 number=%s from=%s to=%s records=1\na call\n' "$@"; }
    usage 9999 2026-03-01T00:00:00Z 2026-03-01T08:00:00Z > billing/inbox/first
    usage 9999 2026-03-01T00:00:00Z 2026-03-01T08:00:00Z > billing/inbox/first-again
    usage 2 2026-03-01T16:00:00Z 2026-03-02T08:00:00Z > billing/inbox/third
    intake billing once --settle 1s
    intake billing holes

One file is set aside as a resend, and the holes show that file 1 is missing after the wrap. If you
waive it the day closes, and if it turns up after all it goes into an adjustment:

    intake billing waive LON1 2026-03-01 --by Ann --reason 'the tape was lost'
    intake billing once
    usage 1 2026-03-01T08:00:00Z 2026-03-01T16:00:00Z > billing/inbox/second
    intake billing once --settle 1s
    intake billing day 2026-03-01

In production, enroll every exchange, and then leave `intake billing watch` running under a
supervisor that restarts it. It exits with 1 if the disk fails, and the next run carries on. All the
other commands but `once` work beside it, including `status`, `history`, `renumber` and `retire`.
`intake --help` lists them. A refused command exits with 1, and a wrong command line with 2.

## The folder

It all has to be on one file system.

| Path | What's there |
|-|-|
| inbox/ | Deliveries. A file is taken once it's been unchanged for `--settle` (10s), and no writer is seen to have it open |
| out/DAY/ | Files to bill. Billing may take any whose name doesn't begin with a dot, here and in the next two |
| closed/DAY.json | A closed day's totals. It appears after all of that day's files |
| adjustments/DAY/ | Files that came after their day had closed |
| resent/ | Copies of files that were handed on before |
| held/ | Files that are malformed or don't fit. `history` says why. Mend one and move it to inbox/ to have it judged again |
| holes.csv | What to request again |
| ledger, work/ | The program's own. Never edit the ledger, or go back to an older copy: it's the only memory of what's been billed |

## Holes

A file's period places it, and its number confirms that nothing is missing. If no time is missing,
a counter that goes back to its first number has wrapped or been reset, and neither is a hole.

| Kind | Meaning |
|-|-|
| gap | Numbers and time are both missing |
| restart | The counter started again in the missing time, so more may be missing than is listed |
| silence | Time is missing but no number is. The exchange was idle, or a whole lap of numbers is lost |
| skip | The number is wrong, though no time is missing |
| start | The first file doesn't reach back to when the exchange entered service |
| awaited | A day is over, and the exchange hasn't reached past its midnight |

## What's proved

These are about the ledger's decisions, for any files in any order.

- No second of an exchange's time is accepted twice, and an accepted file is never forgotten.
- A file is judged a resend exactly when its period and its records' hash match an accepted file's.
- A file for a new period is judged acceptable whatever numbers were used before, if its exchange is
  enrolled and in service, its number is in the counter's range, and it ends at most an hour from now.
- The ledger closes a day only if every exchange in service has an unbroken run past midnight (or up
  to its retirement), or a waiver that was recorded for that exchange and day. Once that's so and
  the first open day is over, it offers to close it, provided that some exchange is enrolled.
- A closed day's totals never change in the ledger, and an accepted file is marked late exactly when
  it starts before the first open day.

## What's only tested

- Reading a file, checking its count, finding midnight in a time zone, adding up the totals and
  listing the holes. The ledger's decisions, totals and holes are compared with a plain model.
- Saving the ledger, and moving each file to the right folder exactly once. The tests simulate kills,
  power cuts and disk failures at file operations, and also kill the real program.
- Waiting for a file to settle, and running commands beside the watcher.

## Size

A day's backlog from 100 exchanges (9,700 files, 1 GB) took about 10 s on a small server. The ledger
is never trimmed, and each command reads all of it as it starts. After a year at that rate it's 1 GB,
and reading it takes about 7 s and 220 MB of memory. Leave room for a second copy, which may be made
after a crash.
