#!/usr/bin/env python3
"""Checks that the built watcher dies of SIGHUP and SIGINT, which an exit code alone can't show. It
runs in an empty folder."""
import os
import signal
import subprocess
from pathlib import Path

PROGRAM = os.environ["PROGRAM"]
HEADER = "USAGE exchange=A number=1 from=2026-03-01T00:00:00Z to=2026-03-01T06:00:00Z records=1"

for sent in [signal.SIGHUP, signal.SIGINT]:
    signal.signal(sent, signal.SIG_DFL)  # If we were started with it ignored, the watcher would be too.
    intake = [PROGRAM, sent.name]
    subprocess.run([*intake, "init", "--first-day", "2026-03-01", "--zone", "UTC"], check=True)
    subprocess.run([*intake, "enroll", "A", "--last", "9999"], check=True)
    Path(sent.name, "inbox/a").write_text(f"{HEADER}\na call\n")

    watcher = subprocess.Popen(
        [*intake, "watch", "--settle", "0s"], stdout=subprocess.PIPE, stderr=subprocess.PIPE, text=True
    )
    try:
        assert watcher.stdout.readline().endswith("is billed in 2026-03-01\n")
        watcher.send_signal(sent)
        assert watcher.communicate(timeout=60) == ("", "") and watcher.returncode == -sent
    finally:
        watcher.kill()

    once = subprocess.run([*intake, "once"], capture_output=True, text=True)
    assert (once.returncode, once.stdout, once.stderr) == (0, "", "")
