# Notes

## Open questions
None.

## Rules that must always hold
1. A resent file is never handed on twice, whatever it's called and whatever happens to its exchange's terms. No file at all, and no day's totals, are handed on twice, even if the ledger's end is damaged or billing hides what it has taken.
2. Only a recorded release or correction may overlap time that's been billed. A correction never gives billing the very records that it already has as another of that exchange's files.
3. A file for a new period is accepted, even if its number has been used before. But no file is accepted that's longer than its exchange's limit at the time. A released file is measured by the stretch that it's placed in, and a correction accepts no new time.
4. No day closes over an unexplained gap: in each of its terms of service, every exchange has an unbroken run past midnight or up to its retirement, or else it has a waiver on record. The only time that an unbroken run may lack is what its exchange's slack forgives, which is none until that's been set. That stays true after the day has closed.
5. No day closes while a listed file starts in it.
6. Once a day is closed its totals never change, and no command or decision changes it. A file that arrives for it goes into a separate adjustment.
7. No file is lost. Each one that's taken from the inbox has a line in the ledger, gets one decision at most if it's held, and ends up in exactly one place, even if the program is killed or the power fails. The next run then carries on by itself.
8. A file that's still being written, or that's cut short, is never handed on.
9. The slack changes no file's name, day or bytes.

## Other rules
The owner has settled whatever follows **Settled** in a line below, and also what README.md says on each of these:

- The form of a usage file, and that we never look inside a record.
- That the same records under another period are billed.
- That billing gets a checked copy of a released or corrected file.
- That a wrong correction can't be undone by sending an earlier version again.
- That the slack forgives no skipped number or restart, and can always be lowered, since a closed day keeps its own.

### Taking a file
- Only regular files directly in the inbox are taken. A temporary name, which begins with a dot or ends in ~, .part, .filepart or .tmp, is left alone.
- Without inotify, the watcher notices a file up to five seconds later.
- Linux only reports an open writer to root or the file's owner, on a local disk. Otherwise the settle time and the record count are the only guards against an unfinished delivery.
- A delivered name is recorded with _ in place of any byte but a letter, a digit, . or -, and is cut to 200 bytes.
- A file that was in work/ and not yet recorded when a run ended is handed on as a fresh copy, with the same permissions.
- **Settled:** Files are moved and not copied, so a sender can still change one that's been handed on, through a hard link or a writer that we can't see.
- **Settled:** One file that the disk can't read stops all the others. Each run exits and names it, until it can be read or someone moves it out of work/.

### Judging a file
- A file is malformed unless its header is at most 1,024 bytes and has each field once, its times are whole seconds in RFC 3339, its period isn't empty, its count is exact and its last line is ended. Other fields in the header are ignored, whatever their encoding. A byte that isn't ASCII in one of the five required values holds the file, and the reason names that field.
- Any CR but that of a CRLF line end is part of its record, even one just before such a line end.
- A file is handed on at once, even if there's a hole before it.
- A file that's been accepted stays so under a lower limit, and its copies are still resends.
- A file that spans the start of the first billing day is an adjustment to the day in which it starts.
- **Settled:** A file that spans midnight goes whole to the day in which it starts. A day that lies inside one file closes unbroken, with no files of its own.
- **Settled:** An exchange's first file may start up to 24 hours before it entered service, but no earlier.
- **Settled:** If a file covers time that's already covered, with other records, the first stands, even if it has no records, and the second is held for a decision.

### Held files
- `held` shows the reason that a file was first held for. That's only the limit if the file had no other fault.
- A later file can only overlap a released one in the stretch that it was released for.
- `status` counts a file where it's going as soon as it's decided. One that left the list as a resend still counts as held.
- **Settled:** A release or a correction stands even if the file is changed or taken away before the watcher has moved it. The watcher removes whatever then has that name in held/.

### Holes and the slack
- A hole leaves the list once every day that it breaks is waived. A number that's skipped exactly at midnight breaks the earlier day.
- A lower number after missing time is listed as a gap across the wrap if the files in between would fit at twice their neighbors' pace, and otherwise as a restart. **Settled:** Downtime is a gap. When the counter restarts and some time is uncovered, it takes a file or a waiver.
- If the slack is lowered after only the earlier day of a stretch across midnight has closed, the whole stretch is listed as a hole, and breaks the later day. **Settled:** A hole that isn't forgiven is listed as it would be with no slack.
- `status` counts a wrap across missing time if today's slack would forgive it, even in a closed day. It counts no wrap or reset from one term to the next.
- **Settled:** A file that turns up inside a stretch that was forgiven is accepted like any other. An open day then judges its number against both neighbors. A closed day's run stays as it was, so no hole is listed for that day.

### Terms
- An exchange can't enter service in a closed day. `retire` can't break its run on a day that closed without a waiver for it, and `day` names any run that an earlier version let `retire` or `renumber` break.
- A term may end as it starts, and then owes nothing. A file that reaches across that moment is still accepted, but `redate` won't empty a term if that's all the service that an accepted file has.
- Each term's holes are listed as if it were the only one, so a term that has ended short of its retirement has an `awaited` hole.
- A new range replaces any that was set for a later time. A hole across a change of range lists only numbers of the later range, and is a restart if time is missing and that range can't go on from the earlier number.
- **Settled:** A file that reaches into two terms is both terms'. It's billed once, but it's the later term's first file, so the next one has to follow its number. If that one doesn't, `redate` the later term to where it starts, or waive the day.

### Days and waivers
- Days close in order, so a hole holds up the days after it too. No day closes before its midnight by this machine's clock, or before any exchange is enrolled.
- **Settled:** A run that ends exactly at midnight isn't past it. The day waits for the file that covers midnight itself, since only that one shows that no number was skipped.
- The time zone is fixed at `init`, and its rules are those built into the program. If a new version changes them, closed days keep their bounds.
- A waiver can't be withdrawn. It's refused unless its day is over, is still open, and has a broken run. The watcher acts on it within about five seconds.
- A day that needs a waiver first waits for the files that are in the inbox when it becomes ready, and says so. It follows one that's renamed, and later files don't hold it up. `once` gives those files one more settle time, and then leaves the day open. **Settled:** It waits for such a file until that settles or is removed, but not for one that has a temporary name.
- `--by` and `--reason`, for a waiver or a decision, can't be blank, or have a character below U+0020, from U+007F to U+009F, U+2028 or U+2029. Those that an earlier version recorded are shown as they were given.

### The ledger
- The program stops, rather than guess, if the ledger is damaged or a name that it needs is taken. A running watcher stops too, `init` won't replace a ledger that has gone, and `history` first prints the entries that are left.
- An entry that was written whole, by a run that then stopped, stands. One that was left unfinished is dropped. A user who can't write to the ledger isn't shown the first kind until someone who can has run a command.
