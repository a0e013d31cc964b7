# Notes

## Open questions
None.

## Rules that must always hold
1. A keyframe is listed if and only if its stored time is on a different frame from its original label.
2. The old label that's listed is the one that I wrote, and the new one is where the keyframe is now.
3. A label that drop-frame counting skips is rejected, and every label that it counts is accepted.
4. Converting a valid label to a frame number and back gives the same label.
5. A time is stored as the nearest 16-bit float, and the packed file gives back just what was stored.
6. A damaged packed file is refused, and never audited as if it were whole.
7. Packing never overwrites my labels, however they reach it, or any other file that has something in it and doesn't start as a packed file does.
8. Every line that isn't blank becomes exactly one keyframe, or stops the command.
9. A file that's plainly wrong is refused without the rest of it being read, however large it is.
10. Packing over an earlier packed file still works, and never leaves half a file.

## Other rules
- A keyframe's time is the start of its frame. A time that's read back is on the frame whose start is nearest, or the later one in a tie.
- A time that's too late for a 16-bit float, from 65,520 seconds on, is stored as infinity, and is listed with `infinity` for its new label. It isn't refused.
- Both drop-frame rates work, 29.97 and 59.94, and 29.97 is the default.
- A label is exactly `HH:MM:SS;FF`, with hours up to 23. One with a colon before its frames is non-drop timecode, and is rejected.
- Blank lines, any number of spaces, tabs, CRs and form feeds around a label, and a byte-order mark at the start of the file are ignored. Anything else on a line is rejected, even a second label or a comment. Blank lines still count in line numbers.
- Labels may repeat and come in any order, and a file may have none.
- The first bad label stops a command, which then writes and lists nothing.
- A file of labels whose size or time changes while it's read is refused, even if it was only added to.
- `pack` reports the first of these that it finds: an output that's the file of labels, labels that are bad or can't be read, and an output that it won't replace.
- An output whose size is 0 counts as empty, even if it can't be read.
- If standard output is redirected to an ordinary file, `-o /dev/stdout` is a name for that file. So `> new.hfk` works, and `>> notes.txt` is refused if notes.txt has text in it.
- An output that's a pipe or standard output is written in order, so a failure can leave part of it.
- `audit` pairs labels with stored times by their order, and refuses files whose counts differ. A label that was edited after packing is compared with the stored time like any other.
- A packed file that has a NaN or a negative time, even -0, is refused as damaged.
