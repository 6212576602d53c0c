# Reviews

## 2027-01-08, at 0bf4c10

One bug, which takes a damaged ledger. I found none in the slack.

### Bug: a ledger that's damaged at its end is used without a word, and a resend is billed again

    intake b init --first-day 2026-03-01 --zone UTC
    intake b enroll A --last 9999
    echo 'USAGE exchange=A number=1 from=2026-03-01T00:00:00Z to=2026-03-01T01:00:00Z records=1' > f
    echo 'a call' >> f
    cp f b/inbox/first; intake b once --settle 0s
    rm b/out/2026-03-01/*    # Billing takes the file.
    truncate -s -1 b/ledger  # The ledger loses only its last newline.
    cp f b/inbox/again; intake b once --settle 0s

**The right answer** is to set the file aside as a resend, or to stop. SPEC.md says that a resent file
is never handed on twice, and NOTES.md that the program "stops, rather than guess, if the ledger is
damaged".

**The program** printed `#1 again: A file 1 (…) is billed in 2026-03-01`, put the file in out/ a second
time, and exited with 0. The first entry had gone from the ledger. I also saw that:

- It does the same if the last 100 bytes are cut off, or one byte of the last line is zeroed. A flipped
  bit at that place is reported as damage.
- With 20 files billed, and the last disk block of the ledger zeroed (2,011 of its 6,107 bytes), seven
  files were forgotten. `status` gave 13 files and no warning, and file 20 was billed again.
- A closed day's totals can change. After the first `once`, waive A's day, and run `once` to close it
  with 1 file. Take closed/2026-03-01.json, cut the newline, and deliver file 2 (01:00 to 02:00). That
  should be an adjustment, but it went to out/, and billing got the day's totals again, with 2 files.

I did this damage by hand, as a bad disk or an interrupted copy might. No kill caused it. README.md
warns against editing the ledger or using an older copy, but also said that each line is checked.

### For the owner to decide

README.md or NOTES.md allows each of these, so they aren't counted as bugs. I tried them all.

1. **Some real calls can never be billed, even as an adjustment.** `release` refuses these files, which
   leaves only `dismiss`. Should a person be able to bill them?
   - A's file for a day that closed after A was retired by mistake, and B's for a day that closed
     before B was enrolled. Neither term can be taken back into a closed day.
   - An 18-hour file that overlaps the one before it by 61 seconds.
   - The real files under one that wrongly stated 25 hours, whose day closed as unbroken. `correct`
     can't shorten the wrong file's period.
2. **Some calls can be billed twice, with no warning.** Should the first two be refused?
   - `correct` takes a file that has file 2's period and exactly file 1's records. Billing then has
     file 1's calls twice and file 2's not at all. Sending file 2 again is a resend, and with one
     record it has no other order.
   - File 1, sent again with the same records and number under the next period, is billed (settled).
     The repeated 1 passes for a reset, so the day closes unbroken.
   - A released file that repeats a call from the minute of overlap bills that call again.
3. **A file that's cut short doesn't keep a waived day open,** though its header gives its period.
   Should it, as other held files do?
4. **One hand-made copy can stop all intake.** Copy a held file into dismissed/, and then `dismiss` it.
   Each run exits with 1 and names the copy, and takes nothing from the inbox. Should the rest go on?
5. **Each decision reads the whole ledger.** With 3 million files on it, a `release` took 3 to 5 s, so
   one exchange's 96 files for one day would take about six minutes. Should it take several serials?
6. **The slack's three open questions** behave as NOTES.md says. With a slack of 5s, a counter that
   restarts across a 2 s step still needs a waiver, though the ticket's words would forgive it. And a
   file numbered 7, in a closed day's forgiven minute between files 1 and 2, becomes an adjustment
   with no hole or warning, though its number suggests that others are lost.
7. **Two settled gaps can still lose data.** A sender with a hard link rewrote a file in out/. And a
   different file, saved over one in held/ after `correct`, was deleted without a word.

### What else I tried, on the built program

- The ticket's six cases, odd durations, a stretch across a date that a zone skips, and 18-digit numbers.
- 3,000 random histories of 40 steps, against a model of my own, with slacks, wraps, resets, terms,
  waivers and all three decisions, at times around midnight. Every file's place and bytes, the closed
  totals and the holes between files agreed.
- 2,449 deliveries while the watcher was killed or stopped 954 times, billing took files, and two
  operators set slacks and made decisions, some of them killed. Each file was handed on once, and each
  day's totals came last.
- Odd names, headers and file times, a header among the records, unreadable files, links, a pipe, an
  open writer, a second watcher, and a ledger that's replaced while in use. I also put the ledger,
  another project and the watcher's own output in the inbox.
- 40,000 files in reverse order (39 s), and holding and releasing a 2 GB file (8 s).

I didn't try real power cuts, disk errors, a network disk, or several users.
