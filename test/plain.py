"""A plain version of the program, for the whole-day scripts to compare it with.

It gets its labels by counting, and its 16-bit floats and checksum from Python's own library.
Keyframes and starts are given as frame numbers.
"""
import math
import struct
import zlib
from bisect import bisect_right
from fractions import Fraction
from functools import cache


def to_half(offset, per_second):
    """Returns the stored time of a keyframe that's this many frames after its start."""
    try:
        return struct.pack("<e", offset * 1001 / (1000 * per_second))
    except OverflowError:
        return struct.pack("<e", math.inf)


@cache
def nearest_frame(half, per_second):
    [seconds] = struct.unpack("<e", half)
    if seconds == math.inf:
        return None
    return math.floor(Fraction(seconds) * Fraction(1000 * per_second, 1001) + Fraction(1, 2))


class Day:
    """Every frame of a day at one rate, and its label."""

    def __init__(self, rate, per_second, dropped):
        self.rate = rate
        self.per_second = per_second
        self.labels = []
        for second in range(24 * 3600):
            clock = f"{second // 3600:02}:{second // 60 % 60:02}:{second % 60:02}"
            first = dropped if second % 60 == 0 and second % 600 != 0 else 0
            self.labels += [f"{clock};{frames:02}" for frames in range(first, per_second)]
        self.frames = range(len(self.labels))

    def read_back(self, offset):
        return nearest_frame(to_half(offset, self.per_second), self.per_second)

    def packed_file(self, frames):
        """Returns the file that `pack` writes with no starts."""
        header = b"HFKF" + struct.pack("<BBQ", 1, self.per_second, len(frames))
        file = header + b"".join([to_half(frame, self.per_second) for frame in frames])
        return file + struct.pack("<I", zlib.crc32(file))

    def report_lines(self, frames, starts=()):
        starts = sorted([0, *starts])
        for line, frame in enumerate(frames, 1):
            start = starts[bisect_right(starts, frame) - 1]
            offset = self.read_back(frame - start)
            if offset is None:
                change = "infinity (too late for a 16-bit float)"
            elif start + offset != frame:
                landed = start + offset
                place = self.labels[landed] if landed in self.frames else "past the end of the day"
                unit = "frame" if abs(landed - frame) == 1 else "frames"
                change = f"{place} ({landed - frame:+} {unit})"
            else:
                continue
            yield f"line {line}: {self.labels[frame]} -> {change}\n"

    def plan(self, frames, whole_seconds=False):
        read_back = cache(self.read_back)  # A plan meets the same few offsets again and again.
        starts = [0]
        for frame in sorted(frames):
            if read_back(frame - starts[-1]) != frame - starts[-1]:
                start = frame
                while whole_seconds and not self.labels[start].endswith(";00"):
                    start -= 1
                starts.append(start)
        return starts[1:]

    def start_lines(self, starts):
        return "".join(f"{self.labels[start]}\n" for start in starts)


def day_at_each_rate():
    yield Day("29.97", 30, 2)
    yield Day("59.94", 60, 4)
