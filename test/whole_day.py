#!/usr/bin/env python3
"""Packs and audits every label of a day, at both rates, with the built program in $PROGRAM.

The packed file and the report are compared, byte for byte, with those of a plain version. It gets
its labels by counting, and its 16-bit floats and checksum from Python's own library.
"""
import math
import os
import struct
import subprocess
import zlib
from fractions import Fraction
from functools import cache
from subprocess import PIPE

PROGRAM = os.environ["PROGRAM"]


def labels_of_a_day(per_second, dropped):
    labels = []
    for second in range(24 * 3600):
        clock = f"{second // 3600:02}:{second // 60 % 60:02}:{second % 60:02}"
        first = dropped if second % 60 == 0 and second % 600 != 0 else 0
        labels += [f"{clock};{frames:02}" for frames in range(first, per_second)]
    return labels


def to_half(seconds):
    try:
        return struct.pack("<e", seconds)
    except OverflowError:
        return struct.pack("<e", math.inf)


@cache
def nearest_frame(half, per_second):
    [seconds] = struct.unpack("<e", half)
    if seconds == math.inf:
        return None
    return math.floor(Fraction(seconds) * Fraction(1000 * per_second, 1001) + Fraction(1, 2))


def report_lines(labels, halves, per_second):
    for frame, label in enumerate(labels):
        landed = nearest_frame(halves[frame], per_second)
        if landed is None:
            yield f"line {frame + 1}: {label} -> infinity (too late for a 16-bit float)\n"
        elif landed != frame:
            unit = "frame" if abs(landed - frame) == 1 else "frames"
            yield f"line {frame + 1}: {label} -> {labels[landed]} ({landed - frame:+} {unit})\n"


def check_day(rate, per_second, dropped):
    labels = labels_of_a_day(per_second, dropped)
    halves = [to_half(frame * 1001 / (1000 * per_second)) for frame in range(len(labels))]
    with open("day.txt", "w") as file:
        file.write("\n".join(labels))

    subprocess.run([PROGRAM, "pack", "day.txt", "-o", "day.hfk", "--rate", rate], check=True)
    expected = b"HFKF" + struct.pack("<BBQ", 1, per_second, len(labels)) + b"".join(halves)
    with open("day.hfk", "rb") as file:
        assert file.read() == expected + struct.pack("<I", zlib.crc32(expected)), rate

    command = [PROGRAM, "audit", "day.hfk", "day.txt"]
    with subprocess.Popen(command, stdout=PIPE, stderr=PIPE, text=True) as run:
        moved = 0
        report = report_lines(labels, halves, per_second)
        for printed, wanted in zip(run.stdout, report, strict=True):
            assert printed == wanted, (printed, wanted)
            moved += 1
        count = f"{moved:,} of {len(labels):,} keyframes changed frame at {rate} fps\n"
        assert run.stderr.read() == count
    assert run.returncode == 1


if __name__ == "__main__":
    check_day("29.97", 30, 2)
    check_day("59.94", 60, 4)
