# Reviews

## 2027-01-08, at 0bf4c10

One bug, which takes a damaged ledger. I found none in the slack.

### Bug: a ledger that's damaged at its end is used without a word, and a resend is billed again

    intake b init --first-day 2026-03-01 --zone UTC
    intake b enroll A --last 9999
    echo 'USAGE exchange=A number=1 from=2026-03-01T00:00:00Z to=2026-03-01T01:00:00Z records=1' > f
    echo 'a call' >> f
    cp f b/inbox/first; intake b once --settle 0s
    rm b/out/2026-03-01/*    # Billing takes the file.
    truncate -s -1 b/ledger  # The ledger loses only its last newline.
    cp f b/inbox/again; intake b once --settle 0s

**The right answer** is to set the file aside as a resend, or to stop. SPEC.md says that a resent file
is never handed on twice, and NOTES.md that the program "stops, rather than guess, if the ledger is
damaged".

**The program** printed `#1 again: A file 1 (…) is billed in 2026-03-01`, put the file in out/ a second
time, and exited with 0. The first entry had gone from the ledger. I also saw that:

- It does the same if the last 100 bytes are cut off, or one byte of the last line is zeroed. A flipped
  bit at that place is reported as damage.
- With 20 files billed, and the last disk block of the ledger zeroed (2,011 of its 6,107 bytes), seven
  files were forgotten. `status` gave 13 files and no warning, and file 20 was billed again.
- A closed day's totals can change. After the first `once`, waive A's day, and run `once` to close it
  with 1 file. Take closed/2026-03-01.json, cut the newline, and deliver file 2 (01:00 to 02:00). That
  should be an adjustment, but it went to out/, and billing got the day's totals again, with 2 files.

I did this damage by hand, as a bad disk or an interrupted copy might. No kill caused it. README.md
warns against editing the ledger or using an older copy, but also said that each line is checked.

### For the owner to decide

README.md or NOTES.md allows each of these, so they aren't counted as bugs. I tried them all.

1. **Some real calls can never be billed, even as an adjustment.** `release` refuses these files, which
   leaves only `dismiss`. Should a person be able to bill them?
   - A's file for a day that closed after A was retired by mistake, and B's for a day that closed
     before B was enrolled. Neither term can be taken back into a closed day.
   - An 18-hour file that overlaps the one before it by 61 seconds.
   - The real files under one that wrongly stated 25 hours, whose day closed as unbroken. `correct`
     can't shorten the wrong file's period.
2. **Some calls can be billed twice, with no warning.** Should the first two be refused?
   - `correct` takes a file that has file 2's period and exactly file 1's records. Billing then has
     file 1's calls twice and file 2's not at all. Sending file 2 again is a resend, and with one
     record it has no other order.
   - File 1, sent again with the same records and number under the next period, is billed (settled).
     The repeated 1 passes for a reset, so the day closes unbroken.
   - A released file that repeats a call from the minute of overlap bills that call again.
3. **A file that's cut short doesn't keep a waived day open,** though its header gives its period.
   Should it, as other held files do?
4. **One hand-made copy can stop all intake.** Copy a held file into dismissed/, and then `dismiss` it.
   Each run exits with 1 and names the copy, and takes nothing from the inbox. Should the rest go on?
5. **Each decision reads the whole ledger.** With 3 million files on it, a `release` took 3 to 5 s, so
   one exchange's 96 files for one day would take about six minutes. Should it take several serials?
6. **The slack's three open questions** behave as NOTES.md says. With a slack of 5s, a counter that
   restarts across a 2 s step still needs a waiver, though the ticket's words would forgive it. And a
   file numbered 7, in a closed day's forgiven minute between files 1 and 2, becomes an adjustment
   with no hole or warning, though its number suggests that others are lost.
7. **Two settled gaps can still lose data.** A sender with a hard link rewrote a file in out/. And a
   different file, saved over one in held/ after `correct`, was deleted without a word.

### What else I tried, on the built program

- The ticket's six cases, odd durations, a stretch across a date that a zone skips, and 18-digit numbers.
- 3,000 random histories of 40 steps, against a model of my own, with slacks, wraps, resets, terms,
  waivers and all three decisions, at times around midnight. Every file's place and bytes, the closed
  totals and the holes between files agreed.
- 2,449 deliveries while the watcher was killed or stopped 954 times, billing took files, and two
  operators set slacks and made decisions, some of them killed. Each file was handed on once, and each
  day's totals came last.
- Odd names, headers and file times, a header among the records, unreadable files, links, a pipe, an
  open writer, a second watcher, and a ledger that's replaced while in use. I also put the ledger,
  another project and the watcher's own output in the inbox.
- 40,000 files in reverse order (39 s), and holding and releasing a 2 GB file (8 s).

I didn't try real power cuts, disk errors, a network disk, or several users.

## 2027-01-08, again, at 08245b7

Two new bugs, and each takes an unusual setup. The code is the same as at the last review, so its bug
is still open. Both examples begin with:

    intake b init --first-day 2026-03-01 --zone UTC
    intake b enroll A --last 9999
    H='USAGE exchange=A number=1 from=2026-03-01T00:00:00Z to=2026-03-02T01:00:00Z records=1'

### Bug 1: a file that billing claims by putting a dot before its name is handed on again

    printf '%s\na call\n' "$H" > b/inbox/f; intake b once --settle 0s
    D=b/out/2026-03-01 F=A_20260301T000000Z_1.usage
    mv $D/$F $D/.$F    # One of billing's workers takes the file, so that the others pass it over.
    intake b once --settle 0s

**The right answer** is to leave it alone. NOTES.md's first rule is that no file is handed on twice.
README.md lets billing take any file whose name doesn't begin with a dot, and doesn't say that billing
mustn't make such a name itself.

**The program** took the dot off again, printed `#1 f: A file 1 (…) is billed in 2026-03-01` a second
time, and exited with 0. So billing is offered the same calls twice, while `status` counts one file.
This happens to the latest file to arrive, at every `once` and every start of `watch`. Also:

- The latest closed day's totals come back in the same way, if they're renamed to closed/.DAY.json.
- Billing might leave the file, and put an empty `.$F` beside it as its mark. Each run then exits with
  1 and takes nothing from the inbox. Once billing removes the file, the next run hands on the empty
  mark under the usage file's name.

### Bug 2: a good file can't be billed if a field that's meant to be ignored isn't UTF-8

    printf '%s site=Z\374rich\na call\n' "$H" > b/inbox/f    # Zürich, in Latin-1
    intake b once --settle 0s

**The right answer** is to bill it, as happens with the same name in UTF-8. NOTES.md says that "other
fields in the header are ignored", and no document asks for an encoding.

**The program** held it "because its first line isn't a usage header", which doesn't point to the byte.
`held` shows no exchange or period, `release` is refused, and a resend is held again. After a waiver
the day closed with 0 files, though this one was still listed. Nothing is lost, but each of that
exchange's files would have to be edited by hand.

### For the owner to decide

The documents allow each of these, or don't say. I tried them all.

1. **A mistyped retirement becomes permanent at the next `enroll`.** After `retire A 2062-03-05T00:00:00Z`
   (for 2026) and `enroll A --last 99999`, both `retire` and `redate` refuse the right date. The new
   range doesn't apply until 2062, and if A stops sending, every day needs a waiver. Should it be
   possible to take back a term that hasn't begun?
2. **A command that exits with 1 may have been recorded.** If the disk fails just after the ledger is
   written, `release`, `correct` and `dismiss` print only the error, and the watcher then carries the
   decision out. README.md says that a refused command exits with 1 and records nothing, so a script
   can't tell the two apart. Should they have different codes?
3. **Some deliveries are passed over in silence.** A good file in a subfolder of the inbox, or behind a
   link there, is mentioned by no report and no log line, and a waived day closes without it. Should
   `status` count what's being left in the inbox?
4. **Numbers that are skipped at a waived midnight are never listed.** File 1 ends at midnight, and
   the day is waived for its `awaited` row. File 9 then starts at that midnight, and its day closes as
   unbroken. Nobody is asked for 2 to 8, or told of them. Should that be listed?
5. **Two more things stop the watcher,** though neither loses a file. One is a file that can't be moved
   out of the inbox (I used `chattr +i`), which holds up the files after it on every run. The other is
   billing removing an empty out/DAY/ just as a file is going there, and the next run recovers from that.

### What else I tried, on the built program

All of this came out right, apart from what's above.

- Disk errors, injected into the real program's system calls. In 7,276 runs of `once` and of the three
  decisions, each call on a file in turn failed once, began a lasting I/O error or a full disk, or was
  the moment of a kill. Another 3,000 histories had up to six such faults in a row, half of them across
  an upgrade. Billing got every file, notice and day's totals exactly once.
- Upgrades. I began 1,000 random histories on builds of five earlier commits, and carried them on with
  this one. Every ledger was read, and the totals matched out/. From there on, with no slack set, every
  output and every file but the ledger was the same as from the last version before the slack.
- Every day of 2024 in 598 time zones, against Python's midnights, with a file starting at each midnight
  and a second before it.
- One watcher taking 192,100 files from 100 exchanges (62 s on a RAM disk, 20 MB, no leaked descriptors).
- A watcher beside constant writes, lock folders and temporary files in the inbox, a sender that keeps
  reopening its file or holds a lease on it, `nohup`, closed or full output, and a limit on file size.
- Every byte in a delivered name, extreme dates, durations and serials, a `--by` that isn't UTF-8, 100
  waivers with 130 KB reasons, odd paths to the folder, and removing held/ after a decision.

I didn't try real power cuts, a network disk, several users, or a watcher running across a real midnight.
