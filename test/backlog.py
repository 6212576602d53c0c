#!/usr/bin/env python3
"""Kills the built program again and again as it works through a shuffled backlog with resends,
while billing takes files away. Then gives it one very large file. It runs in an empty folder."""
import json
import os
import random
import resource
import subprocess
import time
from datetime import datetime, timedelta, timezone
from pathlib import Path

PROGRAM = os.environ["PROGRAM"]
EXCHANGES = ["A", "B", "C"]
DAYS = 2
FILES_PER_DAY = 96
START = datetime(2024, 3, 1, tzinfo=timezone.utc)
rng = random.Random(1)


def intake(*arguments):
    return subprocess.run([PROGRAM, "top", *arguments], check=True, capture_output=True, text=True).stdout


def header(exchange, slot, records):
    start, end = (START + timedelta(minutes=15 * at) for at in (slot, slot + 1))
    number = slot % 50 + 1  # Each counter wraps twice a day.
    return f"USAGE exchange={exchange} number={number} from={start.isoformat()} to={end.isoformat()} records={records}\n"


def collect(taken):
    for path in Path("top/out").glob("*/[!.]*"):
        taken.append((path.parent.name, path.read_text()))
        path.unlink()


intake("init", "--first-day", "2024-03-01", "--zone", "UTC")
for exchange in EXCHANGES:
    intake("enroll", exchange, "--last", "50")

originals = [
    header(exchange, slot, 3) + f"{exchange} call {slot}\n" * 3
    for exchange in EXCHANGES
    for slot in range(DAYS * FILES_PER_DAY + 1)
]
deliveries = originals + rng.choices(originals, k=100)
rng.shuffle(deliveries)
for index, contents in enumerate(deliveries):
    Path(f"top/inbox/{index:05}").write_text(contents)

taken = []
for _ in range(40):
    watcher = subprocess.Popen([PROGRAM, "top", "watch", "--settle", "0s"], stdout=subprocess.DEVNULL)
    time.sleep(rng.uniform(0, 0.05))
    watcher.kill()
    assert watcher.wait() == -9
    collect(taken)

intake("once", "--settle", "0s")
collect(taken)
assert sorted(contents for _, contents in taken) == sorted(originals)
assert len(os.listdir("top/resent")) == 100
assert os.listdir("top/inbox") == []
assert sorted(os.listdir("top/closed")) == ["2024-03-01.json", "2024-03-02.json"]
for path in Path("top/closed").iterdir():
    totals = json.loads(path.read_text())
    assert totals["records"] == len(EXCHANGES) * FILES_PER_DAY * 3
    billed = [contents for day, contents in taken if day == path.stem]
    assert totals["files"] == len(billed)
    assert all(f"from={path.stem}T" in contents for contents in billed)
    for row in totals["exchanges"]:
        own = [contents for contents in billed if f"exchange={row['exchange']} " in contents]
        assert (row["files"], row["records"]) == (len(own), sum(text.count("\n") - 1 for text in own))

# A file of 256 MB is read in pieces, so it takes far less memory than that.
with open("top/inbox/large", "w") as large:
    large.write(header("A", DAYS * FILES_PER_DAY + 1, 2_560_000))
    for _ in range(256):
        large.write(("x" * 99 + "\n") * 10_000)

assert "is billed in 2024-03-03" in intake("once", "--settle", "0s")
assert resource.getrusage(resource.RUSAGE_CHILDREN).ru_maxrss < 128 * 1024
