#!/bin/sh
# Tests the built program, $PROGRAM, with real files, writers and signals. It runs in an empty folder.
set -eu

intake() { "$PROGRAM" top "$@"; }

# wait_for TEST...: waits up to 30 seconds for the test to pass.
wait_for() {
  for _ in $(seq 300); do
    if "$@"; then return; fi
    sleep 0.1
  done
  echo "still not true: $*"
  exit 1
}

# usage NUMBER FROM TO: prints a file with one record. The times are like 01T06, in March 2024.
usage() {
  echo "USAGE exchange=A number=$1 from=2024-03-$2:00:00Z to=2024-03-$3:00:00Z records=1"
  echo "a call at $2"
}

intake init --first-day 2024-03-01 --zone UTC
intake enroll A --last 99

"$PROGRAM" top watch --settle 200ms > log &
watcher=$!
trap 'kill $watcher 2> /dev/null || true' EXIT
wait_for test -e top/holes.csv

if intake once 2> err; then echo "a second watcher started"; exit 1; fi
grep -q 'another watcher' err

# None of these is a delivery, and none may stall the watcher.
usage 7 01T00 01T06 > elsewhere
ln -s ../../elsewhere top/inbox/link
mkfifo top/inbox/pipe
mkdir top/inbox/folder

# A file that's whole but still open is left alone, while later ones are taken.
exec 3> top/inbox/open
usage 99 01T00 01T06 >&3
usage 2 01T12 02T06 > "top/inbox/$(printf 'odd \377\nname')"
wait_for test -e top/out/2024-03-01/A_20240301T120000Z_2.usage
sleep 1
test -e top/inbox/open
exec 3>&-
wait_for grep -q '^A,gap,.*,99,2,1$' top/holes.csv

# The longest name that Linux allows.
usage 99 01T00 01T06 > "top/inbox/$(printf '%0255d' 0)"
wait_for grep -q 'is a resend' log

intake waive A 2024-03-01 --by Ann --reason 'the tape was lost'
wait_for test -e top/closed/2024-03-01.json
cp top/closed/2024-03-01.json totals
grep -q '"files":2,"records":2' totals
test "$(ls top/inbox | xargs)" = "folder link pipe"

# The watcher follows an inbox that's been replaced.
mkdir new
rm -r top/inbox/*
mv -T new top/inbox
usage 1 01T06 01T12 > top/inbox/late
wait_for test -e top/adjustments/2024-03-01/A_20240301T060000Z_1.usage
cmp totals top/closed/2024-03-01.json

# A held file is released beside the watcher, but not as a link or a pipe, which can be dismissed.
usage 3 02T06 02T12 | sed 's/T06:00:00Z/T05:59:59Z/' > stepped
cp stepped top/inbox/stepped
wait_for test -e top/held/00000005-stepped
rm top/held/00000005-stepped
ln -s ../../stepped top/held/00000005-stepped
if intake release 5 --by Ann --reason 'a clock step' 2> err; then exit 1; fi
grep -q 'has changed' err
rm top/held/00000005-stepped
mkfifo top/held/00000005-stepped
if intake release 5 --by Ann --reason 'a clock step' 2> err; then exit 1; fi
grep -q 'has changed' err
rm top/held/00000005-stepped
install -m 440 stepped top/held/00000005-stepped
intake release 5 --by Ann --reason 'a clock step'
wait_for test -e top/out/2024-03-02/A_20240302T060000Z_3.usage
cmp stepped top/out/2024-03-02/A_20240302T060000Z_3.usage
test "$(stat -c %a top/out/2024-03-02/A_20240302T060000Z_3.usage)" = 440

echo junk | tee top/inbox/junk1 > top/inbox/junk2
wait_for test -e top/held/00000007-junk2
ln -sf ../../stepped top/held/00000006-junk1
rm top/held/00000007-junk2
mkfifo top/held/00000007-junk2
for serial in 6 7; do intake dismiss $serial --by Ann --reason junk; done
wait_for test -p top/dismissed/00000007-junk2
test -L top/dismissed/00000006-junk1

kill -TERM $watcher
status=0
wait $watcher || status=$?
trap - EXIT
test $status = 143  # This is how the shell reports SIGTERM.
intake status | grep -q '7 files received: 3 billed, 1 in adjustments, 1 resent, 0 held, 2 dismissed'
