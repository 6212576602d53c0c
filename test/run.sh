#!/bin/sh
# Tests the built program, $PROGRAM, with real files. It runs in an empty folder.
set -eu

intake() { "$PROGRAM" top "$@"; }

intake init --first-day 2024-03-01 --zone UTC
intake enroll A --last 99
intake history | grep -q 'A enrolled from 2024-03-01T00:00:00Z'
