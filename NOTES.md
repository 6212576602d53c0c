# Notes

## Open questions
None.

## Rules that must always hold
1. A resent file is never handed on twice, whatever it's called and whatever happens to its exchange's terms. No file at all, and no day's totals, are handed on twice, even if the ledger's end is damaged or billing hides what it has taken. Only a recorded release or correction may overlap time that's been billed.
2. A file for a new period is accepted, even if its number has been used before. But no file is accepted that's longer than its exchange's limit at the time. A released file is measured by the stretch that it's placed in, and a correction accepts no new time.
3. No day closes over an unexplained gap: in each of its terms of service, every exchange has an unbroken run past midnight or up to its retirement, or else it has a waiver on record. The only time that an unbroken run may lack is what its exchange's slack forgives. That stays true after the day has closed.
4. Once a day is closed its totals never change, and no command or decision changes it. A file that arrives for it goes into a separate adjustment.
5. No file is lost. Each one that's taken from the inbox ends up in exactly one place, with a line in the ledger, even if the program is killed or the power fails. The next run then carries on by itself.
6. A file that's still being written, or that's cut short, is never handed on.
7. A held file gets one decision at most, and ends up in exactly one place, even after a kill or a power cut.
8. No day closes while a listed file starts in it.
9. Nothing is forgiven an exchange whose slack has never been set.
10. The slack changes no file's name, day or bytes.
11. A correction never gives billing the very records that it already has as another of that exchange's files.

## Other rules
- Days close in order, so a hole holds up the days after it too. No day closes before its midnight by this machine's clock, or before any exchange is enrolled.
- A file is handed on at once, even if there's a hole before it.
- Once a file, a notice or totals have appeared, billing may put a dot before the name, or make a mark with that name. Such a name in billing's folders is always left alone, even if an earlier version was stopped before it could take the dot off.
- A waiver covers all of one exchange's holes on one day, and can't be withdrawn. It's refused unless that day is over, is still open, and has a broken run. The watcher acts on it within about five seconds.
- `--by` and `--reason` can't be blank, or have a character below U+0020, from U+007F to U+009F, U+2028 or U+2029. Those that an earlier version recorded are shown as they were given.
- A day that needs a waiver first waits for the files that are in the inbox when it becomes ready, and says so. It follows one that's renamed, unless to a temporary name. Later files don't hold it up. `once` gives those files one more settle time, and then leaves the day open.
- An exchange's slack is from 0 to 60 whole seconds, and carries over to a later term. It forgives the time between two neighboring files of one term, if that's no longer than the slack. Each stretch is measured alone and whole, even across midnight. A change applies at once to every open day.
- If the slack is lowered after only the earlier day of a stretch across midnight has closed, the whole stretch is listed as a hole, and breaks the later day.
- `status` counts a wrap across missing time if today's slack would forgive it, even in a closed day.
- A hole leaves the list once every day that it breaks is waived. A number that's skipped exactly at midnight breaks the earlier day.
- A lower number after missing time is listed as a gap across the wrap if the files in between would fit at twice their neighbors' pace, and otherwise as a restart.
- A term may end as it starts, and then owes nothing. A file that reaches across that moment is still accepted, but `redate` won't empty a term if that's all the service that an accepted file has.
- Each term's holes are listed as if it were the only one, so a term that has ended short of its retirement has an `awaited` hole. `status` counts no wrap or reset from one term to the next.
- A new range replaces any that was set for a later time. A hole across a change of range lists only numbers of the later range, and is a restart if time is missing and that range can't go on from the earlier number.
- A file with the same period and records as an accepted one is a resend, even under another number.
- Wherever two files' records are compared, a line end of CR and LF counts the same as LF alone. Any other CR is part of its record, even one just before such a line end.
- A file whose records had CRLF when an earlier version read it is only matched by the very same line ends. If it's listed it stays so, but `release` and `correct` read it again, and refuse it if it repeats another file's records.
- A file is held if it overlaps an accepted one, its exchange isn't enrolled or wasn't in service, its number is out of range, its period ends over an hour in the future or starts over 24 hours before its exchange entered service, or we aren't allowed to read it.
- `held` lists each held file until it gets a decision or would be judged a resend, wherever it's been moved by hand. Files that an earlier version held aren't listed, and can't be decided. The reason shown is the one that it was held for.
- A listed file keeps open the day in which its stated period starts, even under a waiver or if its exchange isn't enrolled. One that has no period, or starts before the first open day, holds up nothing.
- `dismiss` succeeds even if the file has gone. It excuses no hole, leaves any copies on the list, and a later copy is judged afresh.
- `release` judges a file again by today's terms. Accepted files may cover up to 60 seconds at each end of it, if what's left is one stretch. It's then judged, named, dated and placed as if it had stated that stretch, which is also all that a later file can overlap. Its copies and corrections are recognized by either period. It's refused if it has records, and they're those of any version of a file that it overlaps.
- `correct` takes a file with an accepted file's exchange and period as its new version, whatever its number or the limit. It goes into the adjustments of the original's day, open or closed, after a notice. The run and the totals don't change, and `day` counts it as one file and the difference in records, which may be negative. Copies of every version are resends.
- `correct` refuses a file that has records, if they're those of the latest version of another of that exchange's accepted files, on any day. It names the earliest such file by number and period, and the held one stays listed.
- `release` and `correct` refuse a file that has no period, has gone, has changed by any byte since it was held, or is seen to be open for writing.
- A decided file has moved by the end of the watcher's next round, or of the next `once`, and before its day's totals appear. `status` counts it where it's going as soon as it's decided. A file that left the list as a resend still counts as held.
- The limit is only given as the reason for holding a file that has no other fault. A file that's been accepted stays so under a lower limit, and its copies are still resends.
- A file is also held unless its header is at most 1,024 bytes and has each field once, its times are whole seconds in RFC 3339, its period isn't empty, its count is exact and its last line is ended. Other fields in the header are ignored, whatever their encoding. A byte that isn't ASCII in one of the five required values holds the file, and the reason names that field.
- A file that spans the start of the first billing day is an adjustment to the day in which it starts.
- Only regular files directly in the inbox are taken. A name that begins with a dot, or ends in ~, .part, .filepart or .tmp, is left alone.
- A file that changes or is opened for writing as it's being taken or read is held. A change after it's been read isn't noticed.
- A file that was in work/ and not yet recorded when a run ended is handed on as a fresh copy, with the same permissions.
- Without inotify the watcher carries on, and notices a file up to five seconds later.
- Linux only reports an open writer to root or the file's owner, on a local disk. Otherwise the settle time and the record count are the only guards against an unfinished delivery.
- A delivered name is recorded with _ in place of any byte but a letter, a digit, . or -, and is cut to 200 bytes.
- An exchange can't enter service in a closed day, or retire before its latest file ends. Retiring it again moves the end of its latest term. `renumber` has to keep every number that's been accepted in range. Neither may break its run on a day that closed without a waiver for it.
- A ledger from before that rule is still read, and `day` names any run that was broken after the day closed.
- The time zone is fixed at `init`, and its rules are those built into the program. If a new version changes them, closed days keep their bounds.
- The program stops, rather than guess, if the ledger is damaged or a name that it needs is taken.
- If any part of an entry that was acted on or shown is lost, every command that reads the ledger says so, exits with 1 and changes nothing, until the whole ledger is back. So does a running watcher, and `init` won't replace such a ledger if it has gone. `history` first prints the entries that are left.
- An entry that was written whole, by a run that then stopped, stands. One that was left unfinished is dropped. A user who can't write to the ledger isn't shown the first kind until someone who can has run a command.

### Settled by the owner
- A usage file is a header line and then one line for each record. We never look inside a record.
- A run that ends exactly at midnight isn't past it. The day waits for the file that covers midnight itself, since only that one shows that no number was skipped.
- A file that spans midnight goes whole to the day in which it starts. A day that lies inside one file closes unbroken, with no files of its own.
- An exchange's first file may start up to 24 hours before it entered service. One that starts earlier is held.
- Downtime is a gap. When the counter restarts and some time is uncovered, it takes a file or a waiver.
- If a file covers time that's already covered, with other records, the first stands, even if it has no records, and the second is held for a decision.
- A file that reaches into two terms is both terms'. It's billed once, but it's the later term's first file, so the next one has to follow its number. If that one doesn't, `redate` the later term to where it starts, or waive the day.
- A file with the same records but another period isn't a resend, and is billed.
- A waived day waits for a file in the inbox until it settles or is removed. It doesn't wait for one with a temporary name, such as x.part.
- One file that the disk can't read stops all the others. Each run exits and names it, until it can be read or someone moves it out of work/.
- Files are moved and not copied, so a sender can still change one that's been handed on, through a hard link or a writer that we can't see.
- The exception is `release` and `correct`, whose decision stands even if the file is changed or taken away before the watcher has moved it. The command makes a checked copy, which is what billing gets, and the watcher removes whatever then has that name in held/.
- A wrong correction can't be undone by sending the earlier version again, since copies of every version are resends. It takes a version whose records differ from all the others, if only in their order.
- The slack doesn't forgive a stretch across which a number is skipped or the counter restarts, since a lost file may lie there. The later file has to have the next number, or wrap from the last to the first. Any other hole is listed as it would be with no slack.
- A closed day keeps the slack that it closed with, so lowering it is never refused.
- A file that turns up inside a stretch that was forgiven is accepted like any other. An open day then judges its number against both neighbors. A closed day's run stays as it was, so no hole is listed for that day.
