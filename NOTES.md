# Notes

## Rules that must always hold
1. Whatever the starts, a keyframe is listed if and only if it's read back on a different frame from its original label. Its line gives the label that I wrote and where the keyframe is now, and neither is relative to a start.
2. A label that drop-frame counting skips is rejected. Every label that it counts is accepted, and converting it to a frame number and back gives the same label.
3. Nothing that I give is silently dropped, whether it's a file, an option's value or a line. Every line that isn't blank becomes exactly one keyframe, or stops the command.
4. A time is stored as the nearest 16-bit float, a start is stored exactly, and the packed file gives back just what was stored.
5. Every good packed file is accepted, from a pipe too, however many keyframes it has. One that's damaged anywhere, even in its starts, is refused, and never audited as if it were whole.
6. A file that's plainly wrong is refused without the rest of it being read, however large it is.
7. Packing never overwrites my labels or my starts, however they reach it, or any other file that has something in it and doesn't start as a packed file does. It does replace an earlier packed file, unless standard output or standard error is redirected to it, and never leaves half of one in its place. If `pack` succeeds and its output is an ordinary file, that file is exactly one whole packed file.
8. Packing my labels with the starts that `plan` gives for them, at the same rate, moves no keyframe, with or without `--whole-seconds`. Those starts come earliest first, none comes twice, and none is later than the keyframe that needed it.

## Other rules
Labels and starts:
- A label's hours go up to 23. One with a colon before its frames is non-drop timecode, and is rejected.
- Any number of spaces, tabs, CRs and form feeds around a label, and a byte-order mark at the start of the file, are ignored. Anything else on a line is rejected, even a second label or a comment. Blank lines count in line numbers, and a file may have no labels.
- A file of labels whose size or time changes while it's read is refused, even if it was only added to.
- A file of starts is read by the same rules as a file of labels, and at the same rate. A repeat counts once, and a section may have no keyframes.

`pack`:
- It stores only the starts that keyframes belong to. If they all belong to 00:00:00;00, the file is byte for byte the one that's packed with no starts.
- It reports the first of these that it finds: an output that's the file of labels, an output that's the file of starts, one pipe as both inputs, labels that are bad or can't be read, starts that are, and an output that it won't replace. An output that can't be looked at, such as a link to itself, counts as the last of these.
- An output whose size is 0 counts as empty, even if it can't be read.
- An output that's a pipe or standard output is written in order, so a failure can leave part of it.
- If a redirected file was emptied after its stream wrote to it, the stream writes past its start. `pack` only sees that after writing, so it exits with 2 and leaves what it wrote.

`audit`:
- It pairs labels with stored times by their order, and refuses files whose counts differ. A label that was edited after packing is compared with the stored time like any other.
- A time may be read back in the next section. One that's past the end of the day doesn't wrap.
- A packed file that has a NaN or a negative time, even -0, or a start that's outside the day, is refused as damaged.
- A header's unknown rate is reported before a wrong size or checksum.
