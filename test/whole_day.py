#!/usr/bin/env python3
"""Packs and audits every label of a day with no starts, at both rates.

The packed file and the report are compared, byte for byte, with the plain version's.
"""
from pathlib import Path
from subprocess import PIPE, Popen

from plain import day_at_each_rate
from program import PROGRAM, run, write_labels

for day in day_at_each_rate():
    write_labels("day.txt", day, day.frames)
    assert run("pack", "day.txt", "-o", "day.hfk", "--rate", day.rate) == (0, ""), day.rate
    assert Path("day.hfk").read_bytes() == day.packed_file(day.frames), day.rate

    # The report has millions of lines, so it's compared as it's printed.
    command = [PROGRAM, "audit", "day.hfk", "day.txt"]
    with Popen(command, stdout=PIPE, stderr=PIPE, text=True) as audit:
        moved = 0
        for printed, wanted in zip(audit.stdout, day.report_lines(day.frames), strict=True):
            assert printed == wanted, (printed, wanted)
            moved += 1
        count = f"{moved:,} of {len(day.frames):,} keyframes changed frame at {day.rate} fps\n"
        assert audit.stderr.read() == count, day.rate
    assert audit.returncode == 1, day.rate
