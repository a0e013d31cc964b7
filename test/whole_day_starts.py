#!/usr/bin/env python3
"""Plans, packs with starts and audits a whole day's labels, with the built program in $PROGRAM.

What it prints is compared with a plain version's output, which is built on whole_day.py's.
"""
import os
import random
import subprocess
from bisect import bisect_right
from functools import cache

from whole_day import PROGRAM, labels_of_a_day, nearest_frame, to_half


def run(*arguments):
    """Returns the exit code and the output of a command, which should take only seconds."""
    done = subprocess.run([PROGRAM, *arguments], capture_output=True, text=True, timeout=30)
    return done.returncode, done.stdout


def write(path, labels, frames):
    with open(path, "w") as file:
        file.write("\n".join([labels[frame] for frame in frames]))


def shuffled(frames):
    """Takes strides of a large prime, which is much quicker than a random shuffle."""
    return [frames[i * 1_000_003 % len(frames)] for i in range(len(frames))]


@cache
def read_back(offset, per_second):
    return nearest_frame(to_half(offset * 1001 / (1000 * per_second)), per_second)


def pack_and_audit(path, starts, rate):
    assert run("pack", path, "-o", "day.hfk", "--rate", rate, "--starts", starts) == (0, "")
    return run("audit", "day.hfk", path)


def check_plan(rate, per_second, labels):
    write("in_order.txt", labels, range(len(labels)))
    write("shuffled.txt", labels, shuffled(range(len(labels))))

    starts = [0]
    for frame in range(len(labels)):
        if read_back(frame - starts[-1], per_second) != frame - starts[-1]:
            starts.append(frame)
    planned = starts[1:]
    write("plan.txt", labels, planned)
    printed = "".join(f"{labels[start]}\n" for start in planned)
    for path in ["shuffled.txt", "in_order.txt"]:
        assert run("plan", path, "--rate", rate) == (0, printed), (rate, path)

    # The second file of starts makes every label a start.
    for starts, count in [("plan.txt", len(planned)), ("shuffled.txt", len(labels))]:
        assert pack_and_audit("shuffled.txt", starts, rate) == (0, ""), (rate, starts)
        assert pack_and_audit("in_order.txt", starts, rate) == (0, ""), (rate, starts)
        assert os.path.getsize("day.hfk") <= 2 * len(labels) + 16 * count + 48, (rate, starts)


def report_lines(labels, frames, starts, per_second):
    starts = sorted([0, *starts])
    for line, frame in enumerate(frames, 1):
        start = starts[bisect_right(starts, frame) - 1]
        offset = read_back(frame - start, per_second)
        if offset is None:
            yield f"line {line}: {labels[frame]} -> infinity (too late for a 16-bit float)\n"
        elif start + offset != frame:
            landed = start + offset
            place = labels[landed] if landed < len(labels) else "past the end of the day"
            unit = "frame" if abs(landed - frame) == 1 else "frames"
            yield f"line {line}: {labels[frame]} -> {place} ({landed - frame:+} {unit})\n"


def check_report(rate, per_second, labels):
    frames = shuffled([*range(0, len(labels), 11), *range(len(labels) - 100, len(labels))])

    # Four hours of short sections, one that's long enough to overflow, and the day's last hour.
    hour = len(labels) // 24
    starts = random.Random(2).choices(range(4 * hour), k=100) + [23 * hour]
    write("day.txt", labels, frames)
    write("starts.txt", labels, starts + starts)

    report = "".join(report_lines(labels, frames, starts, per_second))
    assert "past the end" in report and "infinity" in report
    assert pack_and_audit("day.txt", "starts.txt", rate) == (1, report), rate


def check_day(rate, per_second, dropped):
    labels = labels_of_a_day(per_second, dropped)
    check_plan(rate, per_second, labels)
    check_report(rate, per_second, labels)


if __name__ == "__main__":
    check_day("29.97", 30, 2)
    check_day("59.94", 60, 4)
