#!/usr/bin/env python3
"""Packs to an ordinary file that the built program in $PROGRAM also has open.

It tries each name for the file, with each way to redirect to it and each thing that it may hold.
Whenever `pack` succeeds, the output has to be exactly one whole packed file.
"""
import itertools
import os
import subprocess
from pathlib import Path

from program import PROGRAM

REFUSAL = "won't replace a file that standard output or error is redirected to"
OUT = Path("out.hfk")
OWN_NAMES = ["out.hfk", "link", "hard_link"]
STREAM_NAMES = {
    1: ["/dev/stdout", "/dev/fd/1", "/proc/self/fd/1", "stream_link"],
    2: ["/dev/stderr", "/dev/fd/2", "/proc/self/fd/2", "stream_link"],
    3: ["/dev/fd/3"],
}


def packed(count):
    labels = b"00:10:00;05\n" * count
    subprocess.run([PROGRAM, "pack", "/dev/stdin", "-o", "plain.hfk"], input=labels, check=True)
    return Path("plain.hfk").read_bytes()


def set_up(descriptor, contents):
    for name in [*OWN_NAMES, "stream_link"]:
        Path(name).unlink(missing_ok=True)
    OUT.write_bytes(contents)
    os.symlink(OUT, "link")
    os.link(OUT, "hard_link")
    os.symlink(STREAM_NAMES[descriptor][0], "stream_link")


def check(descriptor, name, redirect, contents, was_emptied, whole):
    case = (descriptor, name, redirect, contents, was_emptied)
    set_up(descriptor, contents)

    # A file that's emptied after a write leaves its descriptor at a position past its end.
    empty_it = f"echo earlier >&{descriptor}; : > {OUT};" if was_emptied else ""
    pack = f'"$PROGRAM" pack /dev/stdin -o {name}'
    script = f"{{ {empty_it} {pack}; }} {descriptor}{redirect} {OUT}"
    run = subprocess.run(script, shell=True, input=b"00:10:00;05\n" * 2, capture_output=True)
    before = b"" if was_emptied or redirect == ">" else contents
    after = Path(name if name in OWN_NAMES else OUT).read_bytes()

    assert run.returncode in (0, 2) and run.stdout == b"", (case, run)
    if run.returncode == 0:
        assert after == whole, (case, after)

    if before and descriptor in (1, 2):
        assert run.returncode == 2, case
        message = f"keyaudit: {name}: {REFUSAL}\n".encode()
        if descriptor == 1:
            assert (run.stderr, after) == (message, before), (case, run, after)
        else:
            # The message goes to standard error even if that's the output.
            spoiled = before + message if redirect == ">>" else message + before[len(message):]
            assert after == spoiled, (case, after)
    elif not before and (redirect == ">>" or not was_emptied):
        assert run.returncode == 0, (case, run)


if __name__ == "__main__":
    whole = packed(2)
    earlier = [b"", packed(1), whole, packed(100), b"HFKF", b"keep me\n"]
    for descriptor, names in STREAM_NAMES.items():
        cases = itertools.product(OWN_NAMES + names, [">", ">>", "<>"], earlier, [False, True])
        for case in cases:
            check(descriptor, *case, whole)
