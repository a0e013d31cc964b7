# Notes

## Open questions
- **Which frame does a time belong to?** SPEC.md doesn't say. A keyframe's time is the start of its frame, and a time that's read back belongs to the frame whose start is nearest, or the later one in a tie. A player that rounds down would see more keyframes move, even in the first second.
- **What about a time that a 16-bit float can't hold?** From 65,520 seconds (about 18 h 12 min) on, a time is stored as infinity. Such a keyframe is on no frame, so it's listed, with `infinity` for its new label. It isn't refused.
- **Which frame rate?** SPEC.md names none. Both drop-frame rates work, 29.97 and 59.94, and 29.97 is the default.

## Rules that must always hold
1. A keyframe is listed if and only if its stored time is on a different frame from its original label.
2. The old label that's listed is the one that I wrote, and the new one is where the keyframe is now.
3. A label that drop-frame counting skips is rejected, and every label that it counts is accepted.
4. Converting a valid label to a frame number and back gives the same label.
5. A time is stored as the nearest 16-bit float, and the packed file gives back just what was stored.
6. A damaged packed file is refused, and never audited as if it were whole.
7. Packing never overwrites the labels that it reads, and never leaves half a file.
8. Every line that isn't blank becomes exactly one keyframe, or stops the command.

## Other rules
- A label is exactly `HH:MM:SS;FF`, with hours up to 23. One with a colon before its frames is non-drop timecode, and is rejected.
- Blank lines, ASCII white space around a label, CR LF and a byte-order mark at the start of the file are ignored. Anything else on a line is rejected, even a second label or a comment. Blank lines still count in line numbers.
- Labels may repeat and come in any order, and a file may have none.
- The first bad label stops a command, which then writes and lists nothing.
- `pack` replaces an existing output, unless that's the file of labels.
- `audit` pairs labels with stored times by their order, and refuses files whose counts differ. A label that was edited after packing is compared with the stored time like any other.
- A packed file that has a NaN or a negative time, even -0, is refused as damaged.
