#!/usr/bin/env python3
"""Kills the built program again and again as it works through a shuffled backlog with resends,
while billing takes files away, and as it carries out decisions. Then gives it one very large file, and
a correction of that. It runs in an empty folder."""
import json
import os
import random
import resource
import subprocess
import time
from datetime import datetime, timedelta, timezone
from pathlib import Path

PROGRAM = os.environ["PROGRAM"]
EXCHANGES = ["A", "B", "C"]
DAYS = 2
FILES_PER_DAY = 96
START = datetime(2024, 3, 1, tzinfo=timezone.utc)
rng = random.Random(1)


def intake(*arguments):
    return subprocess.run([PROGRAM, "top", *arguments], check=True, capture_output=True, text=True).stdout


def header(exchange, slot, records):
    start, end = (START + timedelta(minutes=15 * at) for at in (slot, slot + 1))
    number = slot % 50 + 1  # Each counter wraps twice a day.
    return f"USAGE exchange={exchange} number={number} from={start.isoformat()} to={end.isoformat()} records={records}\n"


def collect(taken, folder="out"):
    for path in Path("top", folder).glob("*/[!.]*"):
        taken.append((path.parent.name, path.read_text()))
        path.unlink()


def kill_soon(*arguments, within):
    process = subprocess.Popen([PROGRAM, "top", *arguments], stdout=subprocess.DEVNULL)
    time.sleep(rng.uniform(0, within))
    process.kill()
    return process.wait()


def listed():
    return [row.split(",")[0] for row in intake("held").splitlines()[1:]]


intake("init", "--first-day", "2024-03-01", "--zone", "UTC")
for exchange in EXCHANGES:
    intake("enroll", exchange, "--last", "50")

originals = [
    header(exchange, slot, 3) + f"{exchange} call {slot}\n" * 3
    for exchange in EXCHANGES
    for slot in range(DAYS * FILES_PER_DAY + 1)
]
deliveries = originals + rng.choices(originals, k=100)
rng.shuffle(deliveries)
for index, contents in enumerate(deliveries):
    Path(f"top/inbox/{index:05}").write_text(contents)

taken = []
for _ in range(40):
    assert kill_soon("watch", "--settle", "0s", within=0.05) == -9
    collect(taken)

intake("once", "--settle", "0s")
collect(taken)
assert sorted(contents for _, contents in taken) == sorted(originals)
assert len(os.listdir("top/resent")) == 100
assert os.listdir("top/inbox") == []
assert sorted(os.listdir("top/closed")) == ["2024-03-01.json", "2024-03-02.json"]
for path in Path("top/closed").iterdir():
    totals = json.loads(path.read_text())
    assert totals["records"] == len(EXCHANGES) * FILES_PER_DAY * 3
    billed = [contents for day, contents in taken if day == path.stem]
    assert totals["files"] == len(billed)
    assert all(f"from={path.stem}T" in contents for contents in billed)
    for row in totals["exchanges"]:
        own = [contents for contents in billed if f"exchange={row['exchange']} " in contents]
        assert (row["files"], row["records"]) == (len(own), sum(text.count("\n") - 1 for text in own))

# Each correction, and the run that carries it out, may be killed. It's made again if it was lost.
versions = [header("B", slot, 1) + f"mended call {slot}\n" for slot in range(30)]
for index, contents in enumerate(versions):
    Path(f"top/inbox/{index:05}").write_text(contents)

intake("once", "--settle", "0s")
adjusted = []
for serial in listed():
    decision = ["correct", serial, "--by", "Ann", "--reason", "mended"]
    assert kill_soon(*decision, within=0.02) in (0, -9)
    if serial in listed():
        intake(*decision)
    assert kill_soon("watch", "--settle", "0s", within=0.03) == -9
    collect(adjusted, "adjustments")

intake("once", "--settle", "0s")
collect(adjusted, "adjustments")
assert sorted(contents for _, contents in adjusted if contents.startswith("USAGE")) == sorted(versions)
assert len(set(adjusted)) == len(adjusted) == 2 * len(versions)
assert os.listdir("top/held") == [] and list(Path("top/work").glob("decided-*")) == []


def deliver_large(letter):
    with open("top/inbox/large", "w") as large:
        large.write(header("A", DAYS * FILES_PER_DAY + 1, 2_560_000))
        for _ in range(256):
            large.write((letter * 99 + "\n") * 10_000)
    return intake("once", "--settle", "0s")


# A file of 256 MB is read and copied in pieces, so it takes far less memory than that.
assert "is billed in 2024-03-03" in deliver_large("x")
assert "held" in deliver_large("y")
intake("correct", *listed(), "--by", "Ann", "--reason", "mended")
intake("once", "--settle", "0s")
[correction] = Path("top/adjustments/2024-03-03").glob("*.usage")
assert correction.stat().st_size > 256_000_000
assert resource.getrusage(resource.RUSAGE_CHILDREN).ru_maxrss < 128 * 1024
