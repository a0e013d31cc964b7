#!/usr/bin/env python3
"""Plans, packs with starts and audits a whole day's labels, at both rates.

What the program prints is compared with the plain version's output.
"""
import os
import random

from plain import day_at_each_rate
from program import pack_and_audit, run, shuffled, write_labels


def check_plan(day):
    write_labels("in_order.txt", day, day.frames)
    write_labels("shuffled.txt", day, shuffled(day.frames))

    planned = day.plan(day.frames)
    printed = day.start_lines(planned)
    write_labels("plan.txt", day, planned)
    for path in ["shuffled.txt", "in_order.txt"]:
        assert run("plan", path, "--rate", day.rate) == (0, printed), (day.rate, path)

    # The second file of starts makes every label a start.
    for starts, count in [("plan.txt", len(planned)), ("shuffled.txt", len(day.frames))]:
        case = (day.rate, starts)
        assert pack_and_audit("shuffled.txt", starts, day.rate) == (0, ""), case
        assert pack_and_audit("in_order.txt", starts, day.rate) == (0, ""), case
        assert os.path.getsize("day.hfk") <= 2 * len(day.frames) + 16 * count + 48, case


def check_report(day):
    frames = shuffled([*day.frames[::11], *day.frames[-100:]])

    # Four hours of short sections, one that's long enough to overflow, and the day's last hour.
    hour = len(day.frames) // 24
    starts = random.Random(2).choices(range(4 * hour), k=100) + [23 * hour]
    write_labels("day.txt", day, frames)
    write_labels("starts.txt", day, starts + starts)

    report = "".join(day.report_lines(frames, starts))
    assert "past the end" in report and "infinity" in report
    assert pack_and_audit("day.txt", "starts.txt", day.rate) == (1, report), day.rate


for day in day_at_each_rate():
    check_plan(day)
    check_report(day)
