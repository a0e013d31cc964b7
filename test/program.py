"""Writes input for the built program in $PROGRAM, and runs it."""
import os
import subprocess

PROGRAM = os.environ["PROGRAM"]


def write_labels(path, day, frames):
    with open(path, "w") as file:
        file.write("\n".join([day.labels[frame] for frame in frames]))


def shuffled(frames):
    """Takes strides of a large prime, which is much quicker than a random shuffle."""
    return [frames[i * 1_000_003 % len(frames)] for i in range(len(frames))]


def run(*arguments):
    """Returns the exit code and the output of a command, which should take only seconds."""
    done = subprocess.run([PROGRAM, *arguments], capture_output=True, text=True, timeout=30)
    return done.returncode, done.stdout


def pack_and_audit(labels, starts, rate):
    """Packs the files at these paths to day.hfk, and returns what `run` gives for its audit."""
    assert run("pack", labels, "-o", "day.hfk", "--rate", rate, "--starts", starts) == (0, "")
    return run("audit", "day.hfk", labels)
