# keyaudit

Packs keyframe times into 16-bit floats, and lists exactly which drop-frame labels change frame when they're read back. A 16-bit float keeps every frame for the first 64 seconds at 29.97 fps, and the first 32 at 59.94. An hour in, it has just one value for every two seconds.

## Use

Build it with `stet build`, which writes tmp/main. Give it a text file with one `HH:MM:SS;FF` label on each line:

    $ printf '%s\n' '00:00:01;00' '00:10:00;05' '01:00:01;01' '19:00:00;00' > tmp/show.txt
    $ tmp/main pack tmp/show.txt -o tmp/show.hfk
    $ tmp/main audit tmp/show.hfk tmp/show.txt
    line 2: 00:10:00;05 -> 00:10:00;00 (-5 frames)
    line 3: 01:00:01;01 -> 01:00:02;00 (+29 frames)
    line 4: 19:00:00;00 -> infinity (too late for a 16-bit float)
    3 of 4 keyframes changed frame

- The rate is 29.97 unless you give `pack` the option `--rate 59.94`. `audit` reads it from the packed file.
- A time that's read back is on the frame whose start is nearest. From about 18 h 12 min on, a time overflows to infinity, which is on no frame.
- A label that drop-frame counting skips, such as `00:01:00;00`, is rejected, with its line number.
- `audit` exits with 0 if no keyframe moved, and 1 if any did. Both commands exit with 2 for bad input or a file that can't be read or written. The closing count goes to standard error.

The packed format is described at the top of src/packed.stet. Every label of a day at 59.94, which is 5.2 million keyframes, packs in about 0.2 s, and audits in about 0.4 s and 180 MB.

## What's proved

- The audit finds a keyframe if and only if its stored time is on a different frame from its original label. It finds each one once, in order, with the label of the frame that it's now on. Turning a 16-bit float's bits into seconds, reading the file of labels by lines and printing the list are only tested.
- A time in seconds is given the nearest frame, or the later one in a tie.
- Exactly the labels that drop-frame counting reaches are accepted.
- Converting a label to a frame number and back gives the same label, and so does writing it as text and reading that.
- A later label is a later frame, and no label is as much as 0.2 s from the clock.
- Decoding a packed file gives back just the rate and times that were encoded. The decoder accepts only a file with the right header, size and checksum, and no file can crash it.
- `pack` saves only after it has read the labels without error, and checked that the output is a different file. `audit` prints its list only after it has read both files without error.

## What's only tested

- Each frame's time is stored as the nearest 16-bit float, and each bit pattern is read as IEEE 754 says. The tests try every frame of a day at both rates, and all 65,536 patterns. That a time never rounds to a NaN or a negative number is also checked at run time.
- The built program's packed file and report match a plain Python version's byte for byte, on every label of a day at both rates (test/whole_day.py).
- A sample packed file is refused if any one byte is changed, or if it's cut short anywhere.
- A kill, a power loss or a failing disk during `pack` leaves the old packed file or the new one.
