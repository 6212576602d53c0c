# Notes

## Open questions
- **What does a usage file look like?** SPEC.md gives no format. We use a header line and then one line for each record, and never look inside a record.
- **Is a run that ends exactly at midnight "past midnight"?** We say no: the day waits for the file that covers midnight itself, since only that one shows that no number was skipped. An exchange that sends one file a day therefore holds each day up until the next one's file.
- **Which day gets a file that spans midnight?** The day in which its period starts, whole.
- **Is an exchange's downtime a gap?** We say yes. When the counter restarts and some time is uncovered, nothing shows whether files were lost in it, so it takes a file or a waiver.
- **What if a file covers time that's already covered, with other records?** It may be a correction or a fault, and billing both would charge calls twice. The first one stands, and the second is held for a person.

## Rules that must always hold
1. A resent file is never handed on twice, whatever it's called. No second of an exchange's time is billed twice.
2. A file for a new period is accepted, even if its number has been used before.
3. No day closes over an unexplained gap: every exchange has an unbroken run past midnight, or a waiver on record.
4. Once a day is closed its totals never change. A file that arrives for it goes into a separate adjustment.
5. No file is lost. Each one that's taken from the inbox ends up in exactly one place, with a line in the ledger, even if the program is killed or the power fails.
6. A file that's still being written, or that's cut short, is never handed on.
