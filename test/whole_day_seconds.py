#!/usr/bin/env python3
"""Plans a whole day's labels on whole seconds, with the built program in $PROGRAM.

The plan is compared with a plain version's, and no keyframe may move when it's packed with it.
"""
from whole_day import labels_of_a_day
from whole_day_starts import pack_and_audit, read_back, run, shuffled, write


def plain_plan(labels, frames, per_second):
    starts = [0]
    for frame in frames:
        if read_back(frame - starts[-1], per_second) != frame - starts[-1]:
            start = frame
            while not labels[start].endswith(";00"):
                start -= 1
            starts.append(start)
    return starts[1:]


def check_plan(rate, per_second, labels, frames):
    planned = plain_plan(labels, frames, per_second)
    printed = "".join(f"{labels[start]}\n" for start in planned)
    write("day.txt", labels, shuffled(frames))
    assert run("plan", "day.txt", "--whole-seconds", "--rate", rate) == (0, printed), rate

    write("plan.txt", labels, planned)
    assert pack_and_audit("day.txt", "plan.txt", rate) == (0, ""), rate
    return printed


def check_day(rate, per_second, dropped):
    labels = labels_of_a_day(per_second, dropped)
    check_plan(rate, per_second, labels, range(len(labels)))

    # The first second of each minute, which in nine minutes of ten has no label that ends in ;00.
    tops = [frame for frame, label in enumerate(labels) if label[6:8] == "00"]
    assert ":59;00" in check_plan(rate, per_second, labels, tops), rate


check_day("29.97", 30, 2)
check_day("59.94", 60, 4)
