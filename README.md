# keyaudit

Packs keyframe times into 16-bit floats, and lists exactly which drop-frame labels change frame when they're read back. A 16-bit float keeps every frame for the first 64 seconds at 29.97 fps, and the first 32 at 59.94. An hour in, it has just one value for every two seconds.

## Use

Build it with `stet build`, which writes tmp/main. Give it a text file with one `HH:MM:SS;FF` label on each line:

    $ printf '%s\n' '00:00:01;00' '00:10:00;05' '01:00:01;01' '19:00:00;00' > tmp/show.txt
    $ tmp/main pack tmp/show.txt -o tmp/show.hfk
    $ tmp/main audit tmp/show.hfk tmp/show.txt
    line 2: 00:10:00;05 -> 00:10:00;00 (-5 frames)
    line 3: 01:00:01;01 -> 01:00:02;00 (+29 frames)
    line 4: 19:00:00;00 -> infinity (too late for a 16-bit float)
    3 of 4 keyframes changed frame

- The rate is 29.97 unless you give `pack` the option `--rate 59.94`. `audit` reads it from the packed file.
- A time that's read back is on the frame whose start is nearest, or the later one in a tie. A player that rounds down will see other frames: at 29.97 it would move 964 of the first 1,919, where this tool lists none.
- From about 18 h 12 min on, a time overflows to infinity, which is on no frame.
- A label that drop-frame counting skips, such as `00:01:00;00`, is rejected, with its line number.
- If the output is an ordinary file that exists, by whatever name or link, `pack` replaces it only if it's empty or starts with `HFKF`, as a packed file does. Any other is refused and left as it was, and so is one whose start can't be read. No option forces it, so delete the file yourself. A pipe or a device is written without this check.
- That check has two limits. A file is judged by its first four bytes alone, so a damaged packed file is replaced, and so is any other file that starts with `HFKF`. And a file that another program writes between the check and the save isn't seen.
- `audit` exits with 0 if no keyframe moved, and 1 if any did. Both commands exit with 2 for bad input or a file that can't be read, written or replaced, and with 141 if the reader of standard output goes away. The closing count goes to standard error.

The packed format is described at the top of src/packed.stet. Every label of a day at 59.94, which is 5.2 million keyframes, packs in about 0.3 s, and audits in about 0.5 s and 180 MB.

## What's proved

Labels:
- Text is accepted as a label if and only if it's `HH:MM:SS;FF` and drop-frame counting reaches it.
- Converting a label to a frame number and back gives the same label, and so does writing it as text and reading that.
- A later label is a later frame, and no label is as much as 0.2 s from the clock.
- A file of labels is accepted only if every line is blank or is one label. It then gives one keyframe for each label, in order and with its line number, even if labels repeat. It's refused only at its first bad line, or if it can't be read or is seen to change. This supposes that the file doesn't change while it's read.
- However long a line is, only a label's worth of it is kept, beside the buffer for one read.

The packed file:
- Decoding gives back just the rate and times that were encoded. The decoder accepts only a file with the right header, size and checksum, and no file can crash it.
- A good file is refused once any one byte is changed, or it's cut short or added to. Wider damage could happen to keep the same CRC-32.
- Reading stops once a file turns out to have no header, or to be longer than its header says. If the file can be read and doesn't change meanwhile, it's accepted if and only if the whole of it is good.

`audit`:
- When it succeeds, its output is one line for each keyframe whose time in the packed file is on a different frame from its label in the file of labels, in order, and nothing else. Each has the line number, the label as it was written, the label of the frame that it's now on, and the shift. Its result is 0 if there are none, and otherwise 1.
- A time in seconds is given the nearest frame, or the later one in a tie, and only infinity is on no frame. Turning a 16-bit float's bits into seconds is only tested.
- It prints nothing on standard output until it has accepted both files, and it changes no file. It fails only for damage, a bad line, counts that differ, labels that changed while they were read, or a failed read or write.

`pack`:
- The bytes that it hands over to be saved are a packed file with the chosen rate and each label's time, in order. Rounding a time to a 16-bit float, and writing those bytes out, are only tested.
- It saves only to its output, and only after it has read the labels without error and checked that the output is a different file. It succeeds only if that save did. Nothing else in the program can change a file.
- It saves only if it has read `HFKF` at the start of the output, or the system has said that the output is missing, empty or not an ordinary file. That check opens only what it has seen to be an ordinary file, and asks for just its first four bytes.
- It fails only if the output is the file of labels or fails that check, the labels are refused, or a file can't be read or written. These two rules suppose that the output doesn't change meanwhile.

## What's only tested

- Each frame's time is stored as the nearest 16-bit float, and each bit pattern is read as IEEE 754 says. The tests try every frame of a day at both rates, and all 65,536 patterns. That a time never rounds to a NaN or a negative number, and that a finite one is read back in range, are also checked at run time.
- The command line's files and rate reach the right command, and its result or failure becomes the exit code.
- Labels that are rewritten during a command are taken as all old or all new, or are refused. A change is seen by the file's size and time, so one that keeps both is missed.
- A huge line that's no label is refused without being read to its end (test/run.sh).
- The messages on standard error are right, including the closing count and which of `pack`'s refusals comes first.
- Both commands agree with a plain model on generated files, including labels that were edited after packing.
- The built program's packed file and report match a plain Python version's byte for byte, on every label of a day at both rates (test/whole_day.py).
- A link to the labels counts as the same file, and labels may come from a pipe (test/run.sh).
- An output is judged by the file that a link or /dev/stdout leads to, a huge one is refused at once, and a pipe or a device is still written (test/run.sh).
- A kill, a power loss or a failing disk during `pack` leaves the old packed file or the new one.
