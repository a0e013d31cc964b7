#!/usr/bin/env python3
"""Plans a whole day's labels on whole seconds, at both rates.

The plan is compared with the plain version's, and no keyframe may move when it's packed with it.
"""
from plain import day_at_each_rate
from program import pack_and_audit, run, shuffled, write_labels


def check_plan(day, frames):
    planned = day.plan(frames, whole_seconds=True)
    printed = day.start_lines(planned)
    write_labels("day.txt", day, shuffled(frames))
    assert run("plan", "day.txt", "--whole-seconds", "--rate", day.rate) == (0, printed), day.rate

    write_labels("plan.txt", day, planned)
    assert pack_and_audit("day.txt", "plan.txt", day.rate) == (0, ""), day.rate
    return printed


for day in day_at_each_rate():
    check_plan(day, day.frames)

    # The first second of each minute, which in nine minutes of ten has no label that ends in ;00.
    tops = [frame for frame, label in enumerate(day.labels) if label[6:8] == "00"]
    assert ":59;00" in check_plan(day, tops), day.rate
