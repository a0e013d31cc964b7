# Notes

## Open questions
None.

## Rules that must always hold
1. Whatever the starts, a keyframe is listed if and only if it's read back on a different frame from its original label.
2. The old label that's listed is the one that I wrote, and its line says where the keyframe is now. Neither is relative to a start.
3. A label that drop-frame counting skips is rejected, and every label that it counts is accepted.
4. Converting a valid label to a frame number and back gives the same label.
5. A time is stored as the nearest 16-bit float, a start is stored exactly, and the packed file gives back just what was stored.
6. A packed file that's damaged anywhere, even in its starts, is refused, and never audited as if it were whole.
7. Packing never overwrites my labels or my starts, however they reach it, or any other file that has something in it and doesn't start as a packed file does.
8. Every line that isn't blank becomes exactly one keyframe, or stops the command.
9. A file that's plainly wrong is refused without the rest of it being read, however large it is.
10. Packing over an earlier packed file still works, unless standard output or standard error is redirected to it, and never leaves half a file.
11. Packing my labels with the starts that `plan` gives for them, at the same rate, moves no keyframe, with or without `--whole-seconds`.
12. Planned starts come earliest first, none comes twice, and none is later than the keyframe that needed it.
13. If `pack` succeeds and its output is an ordinary file, that file is exactly one whole packed file.
14. No file or option value that I give is silently dropped.
15. Every good packed file is accepted, from a pipe too, however many keyframes it has.

## Other rules
- A keyframe belongs to the latest start that's at or before it, or to 00:00:00;00 if there's none. Its time is the real time from that start's frame to its own.
- A time is read back on its start's frame plus the nearest whole number of frames, the later in a tie. That may be in the next section, or past the end of the day, where it doesn't wrap.
- A time that's too late for a 16-bit float, from 65,520 seconds after its start, is stored as infinity, and is listed with `infinity` for its new label. It isn't refused.
- A file of starts is read by the same rules as a file of labels, and at the same rate. A repeat counts once, and a section may have no keyframes.
- The packed file has only the starts that keyframes belong to. If they all belong to 00:00:00;00, it's byte for byte the file that's packed with no starts.
- If the keyframes are in time order, the packed file takes at most 2 bytes for each, 16 for each start and 48 besides.
- `plan` takes the keyframes in time order, from a start at 00:00:00;00. One that wouldn't keep its frame from the current start needs a new start, which is printed and becomes the current start. No other does, however far it is from its start.
- That new start is the keyframe itself, or with `--whole-seconds` the latest label at or before it whose frames are 00, which is 01:00:59;00 for 01:01:00;15. Later keyframes are judged from the start, even if there's no keyframe on it.
- Both drop-frame rates work, 29.97 and 59.94, and 29.97 is the default.
- A label is exactly `HH:MM:SS;FF`, with hours up to 23. One with a colon before its frames is non-drop timecode, and is rejected.
- Blank lines, any number of spaces, tabs, CRs and form feeds around a label, and a byte-order mark at the start of the file are ignored. Anything else on a line is rejected, even a second label or a comment. Blank lines still count in line numbers.
- Labels may repeat and come in any order, and a file may have none.
- The first bad label stops a command, which then writes and lists nothing.
- A file of labels whose size or time changes while it's read is refused, even if it was only added to.
- `pack` reports the first of these that it finds: an output that's the file of labels, an output that's the file of starts, one pipe as both inputs, labels that are bad or can't be read, starts that are, and an output that it won't replace. An output that can't be looked at, such as a link to itself, counts as the last of these.
- An output whose size is 0 counts as empty, even if it can't be read.
- If standard output is redirected to an ordinary file, `-o /dev/stdout` is a name for that file. So `> new.hfk` works, and `>> old.hfk` is refused if old.hfk has anything in it.
- If a redirected file was emptied after its stream wrote to it, the stream writes past its start. `pack` only sees that after writing, so it exits with 2 and leaves what it wrote.
- An output that's a pipe or standard output is written in order, so a failure can leave part of it.
- `audit` pairs labels with stored times by their order, and refuses files whose counts differ. A label that was edited after packing is compared with the stored time like any other, and that time keeps the start that it was packed with.
- A packed file that has a NaN or a negative time, even -0, or a start that's outside the day, is refused as damaged.
- A header's unknown rate is reported before a wrong size or checksum.
