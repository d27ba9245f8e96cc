#!/usr/bin/env python3
"""Watches a conversion of a 4 MB manuscript, and holds the report against the kernel's own totals."""
import os
import re
import subprocess

SCRIPT = """
set -e
dd if=manuscript of=copy bs=1 status=none &
python3 index.py &
cp manuscript backup
wait
times >times
"""

INDEX = """
for word in range(1500):
    with open("manuscript", "rb") as book:
        while book.read(16384):
            pass
"""

for name, text in [("convert.sh", SCRIPT), ("index.py", INDEX), ("manuscript", "a word\n" * 600_000)]:
    with open(name, "w") as file:
        file.write(text)

subprocess.run([os.environ["PROGRAM"], "-o", "report", "sh", "convert.sh"], check=True)
report = open("report").read()
print(report)

TIME = r"([\d.]+ (?:µs|ms|s))"


def seconds(text):
    number, unit = text.split()
    return float(number) / {"µs": 1e6, "ms": 1e3, "s": 1}[unit]


# The steps are ranked, and each has its own kind of waste and its own files.
steps = re.split(r"\n\d+\. ", report)[1:]
copying = steps[0]
indexing = next(step for step in steps if "index.py:" in step and "rereading:" in step.lower())
assert copying.startswith("dd: ") and "rereading:" not in copying.lower()
assert f"probably from {os.getcwd()}/manuscript" in copying
assert f"probably to {os.getcwd()}/copy" in copying
assert f"probably from {os.getcwd()}/manuscript" in indexing
assert "backup" not in report

# The kernel time is what the shell was told by the kernel. Each of its two figures is rounded down
# to a tick, as is the report's, and the shell runs on for a moment.
system = [line.split()[1] for line in open("times")]
truth = sum(60 * int(m) + float(s) for m, s in (figure[:-1].split("m") for figure in system))
measured = seconds(re.search(f"used {TIME} of kernel time", report)[1])
assert abs(measured - truth) < 0.035, (measured, truth)

# Nearly all of that time went on needless calls, so the saving is much of it, and never more.
saving = seconds(re.search(f"could save about {TIME} in all", report)[1])
assert measured / 4 < saving <= measured, (saving, measured)
