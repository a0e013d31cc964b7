# keyaudit

Packs keyframe times into 16-bit floats, and lists exactly which drop-frame labels change frame when they're read back. A 16-bit float keeps every frame for the first 64 seconds at 29.97 fps, and the first 32 at 59.94. An hour in, it has just one value for every two seconds. So a show can be cut into sections, each with its times measured from its own start, and the tool can find the cuts.

## Use

Build it with `stet build`, which writes tmp/main. Give it a text file with one `HH:MM:SS;FF` label on each line:

    $ printf '%s\n' '01:00:01;01' '01:00:45;10' '01:10:00;05' '19:00:00;00' > tmp/show.txt
    $ tmp/main pack tmp/show.txt -o tmp/show.hfk
    $ tmp/main audit tmp/show.hfk tmp/show.txt
    line 1: 01:00:01;01 -> 01:00:02;00 (+29 frames)
    line 2: 01:00:45;10 -> 01:00:45;29 (+19 frames)
    line 3: 01:10:00;05 -> 01:10:00;00 (-5 frames)
    line 4: 19:00:00;00 -> infinity (too late for a 16-bit float)
    4 of 4 keyframes changed frame at 29.97 fps

Those times were measured from midnight. To keep every frame, plan starts and pack with them:

    $ tmp/main plan tmp/show.txt > tmp/starts.txt
    $ cat tmp/starts.txt
    01:00:01;01
    01:10:00;05
    19:00:00;00
    $ tmp/main pack tmp/show.txt -o tmp/show.hfk --starts tmp/starts.txt
    $ tmp/main audit tmp/show.hfk tmp/show.txt
    0 of 4 keyframes changed frame at 29.97 fps

For round starts, which are easier to type, add `--whole-seconds`:

    $ tmp/main plan tmp/show.txt --whole-seconds
    01:00:01;00
    01:10:00;00
    19:00:00;00

- The rate is 29.97 unless you give `plan` and `pack` the option `--rate 59.94`. `audit` reads the rate and the starts from the packed file, and its closing count ends with that rate. Check it, since labels may be good at both rates and move at just one.
- `plan` takes the keyframes in time order, and makes a start of each that would move if it were measured from the start before. **This needn't give the fewest starts.**
- With `--whole-seconds`, the start is that keyframe's label with its frames set to 00, and later keyframes are judged from there, so the plan may have more starts or fewer. If drop-frame counting skips that label, the start is the whole second before: `01:01:00;15` gives `01:00:59;00`.
- You can also write the starts yourself, as labels in any order. A keyframe is measured from the latest start that's at or before it, or from `00:00:00;00` if there's none. It keeps that start until you pack again, even if you edit its label into another section.
- A time is read back on its start's frame plus the nearest whole number of frames, the later in a tie. A player that rounds down will see other frames: at 29.97 it would move 964 of the first 1,919, where this tool lists none.
- From about 18 h 12 min after its start, a time overflows to infinity, which is on no frame. One that lands after the day's last frame is listed as `past the end of the day`, with its shift.
- A label that drop-frame counting skips, such as `00:01:00;00`, is rejected, with its line number.
- An option that takes a value is refused if it's given twice, even with the same value. `-o` and `--out` are one option.
- One pipe, by whatever names, is refused as both inputs of `pack` or of `audit`, before it's read or waited on. Two pipes work, and so does one ordinary file as both labels and starts.
- Empty starts are good, so **if a `plan` that's piped into `pack` fails, `pack` packs with no starts** and exits with 0. Save the plan in a file and check its exit code first, or audit afterwards.
- If the output is an ordinary file that exists, by whatever name or link, `pack` replaces it only if it's empty or starts with `HFKF`, as a packed file does. Any other is refused and left as it was, and so is one whose start can't be read. No option forces it, so delete the file yourself. A pipe or a device is written without this check.
- `pack` also refuses an ordinary file that has anything in it if standard output or standard error is redirected to it, as in `-o /dev/stdout >> show.hfk`. The message still goes to standard error, so with `2>> show.hfk` it's added to that file, which spoils it. `-o /dev/stdout > show.hfk` works, and so does a pipe.
- These checks have two limits. A file is judged by its first four bytes alone, so a damaged packed file is replaced, and so is any other file that starts with `HFKF`. And a file that another program writes between the checks and the save isn't seen.
- `audit` refuses a packed file at once if its header has an unknown rate, or if it's an ordinary file whose size isn't what its header gives. **A pipe's size can't be known beforehand,** so one with a false count is read into memory until it ends or passes the size in its header. A file of the right size is read whole too, since there's no cap on the count of keyframes.
- `audit` exits with 0 if no keyframe moved, and 1 if any did. `plan` exits with 0, even if it has no start to print. Every command exits with 2 for bad input or a file that can't be read, written or replaced, and with 141 if the reader of standard output goes away. `audit`'s closing count goes to standard error.

The packed format is described at the top of src/packed.stet. Every label of a day at 59.94, which is 5.2 million keyframes, packs in about 0.3 s, and audits in about 0.5 s and 190 MB. Shuffled, it's planned in about 0.4 s, with or without `--whole-seconds`, and with every label as a start it packs in about 1.5 s and 260 MB. Keyframes that aren't in time order can take up to 14 bytes each, since a start is stored wherever the section changes.

## What's proved

These rules rest on three jobs that are only tested:
- Turning a count of frames into seconds and rounding that to a 16-bit float, and reading such a float back as seconds.
- Passing the command line's files and options to the command, and making its result the exit code.
- Writing out the bytes that `pack` has made.

They also suppose that no other program changes a file while a command is using it.

Labels:
- Text is accepted as a label if and only if it's `HH:MM:SS;FF` and drop-frame counting reaches it.
- Converting a label to a frame number and back gives the same label, and so does writing it as text and reading that.
- A later label is a later frame, and no label is as much as 0.2 s from the clock.
- A file of labels is accepted only if every line is blank or is one label. It then gives one keyframe for each label, in order and with its line number, even if labels repeat. It's refused only at its first bad line, or if it can't be read or is seen to change.
- However long a line is, only a label's worth of it is kept, beside the buffer for one read.

Inputs:
- A command reads its second input only after finding that it isn't the same pipe as the first.

The packed file:
- Decoding gives back just the rate, times and starts that were encoded. The decoder accepts only a file with the right header, size and checksum, and no file can crash it.
- A good file is refused once any one byte is changed, or it's cut short or added to. Wider damage could happen to keep the same CRC-32.
- Reading stops once a file turns out to have no header, to have an unknown rate, or to be longer than its header says. It stops at the header if an ordinary file's size isn't what that gives. A file that can be read is accepted if and only if the whole of it is good.

`audit`:
- When it succeeds, it lists each keyframe that's read back on a different frame from its label, once and in order, and nothing else. Its result is 0 if there are none, and otherwise 1.
- Each line has the line number, the label as it was written, and where the keyframe is now: on another label, past the end of the day, or at infinity. The first two come with the shift in frames.
- A time in seconds is given the nearest frame, or the later one in a tie, and only infinity is on no frame.
- It prints nothing on standard output until it has accepted both files, and it changes no file. It fails only for one pipe as both inputs, damage, a bad line, counts that differ, labels that changed while they were read, or a failed read or write.

`pack`:
- It makes a packed file with the chosen rate and one time for each label, in order. That time is made from the count of frames since the latest start at or before the label, and is stored with that start.
- It saves only to its output, and only after it has read the labels and any starts without error, and checked that the output is neither of those files. It succeeds only if that save did. Nothing else in the program can change a file.
- It saves only if the output is missing, is empty, isn't an ordinary file or starts with `HFKF`. To check, it opens only an ordinary file, and reads just the first four bytes.
- It saves over an ordinary file that has something in it only after finding that it's neither standard output nor standard error.
- It fails only if one of those three rules forbids the output, the labels or the starts are refused or are one pipe, a file can't be read or written, or a redirected output turns out longer than what was written to it.

`plan`, with or without `--whole-seconds`:
- If keyframes are packed with the starts that are planned for them, at the same rate, an audit finds no move. Carrying the starts from `plan`'s output to `pack --starts` is only tested.
- When it succeeds, its output is the label of each planned start, earliest first and none twice, and nothing else.
- Each start is there for a keyframe that would have moved from the start before it, or from midnight for the first. It's that keyframe itself, or with `--whole-seconds` the latest label at or before it whose frames are 00.
- It prints nothing on standard output until it has accepted the labels, and it changes no file. It fails only if the labels are refused or can't be read, or its output can't be written.

## What's only tested

- Each frame's time is stored as the nearest 16-bit float, and each bit pattern is read as IEEE 754 says. The tests try every frame of a day at both rates, and all 65,536 patterns. That a time never rounds to a NaN or a negative number, and that a finite one is read back in range, are also checked at run time.
- The command line's files and options reach the right command, an option's second value is refused, and the command's result or failure becomes the exit code.
- Labels that are rewritten during a command are taken as all old or all new, or are refused. A change is seen by the file's size and time, so one that keeps both is missed.
- A huge line that's no label is refused without being read to its end, and a terabyte with a false header is refused at once (test/run.sh).
- The messages on standard error are right, including the closing count, the rate that it names, and which of `pack`'s refusals comes first.
- With no starts, the packed file is byte for byte what it was before there were starts. With starts, keyframes in time order take at most 2 bytes each, with 16 for each start and 48 besides.
- `pack` and `audit` agree with a plain model on generated files without starts, including labels that were edited after packing. `plan` agrees with one on generated keyframes, with or without `--whole-seconds`.
- The built program's packed file and report match a plain Python version's byte for byte, on every label of a day at both rates (test/whole_day.py). So does its plan for such a day, in order or shuffled, and its report on a shuffled sample of a day that's packed with starts (test/whole_day_starts.py). So does its plan on whole seconds, for a shuffled day and for the first second of every minute (test/whole_day_seconds.py).
- A link to the labels or the starts counts as the same file, and either may come from a pipe. One pipe as both inputs is refused before any of it is read (test/run.sh).
- An output is judged by the file that a link or /dev/stdout leads to, a huge one is refused at once, and a pipe or a device is still written (test/run.sh).
- When `pack` succeeds, an ordinary output is exactly one whole packed file, by each of its names and however it's redirected (test/redirected.py).
- A kill, a power loss or a failing disk during `pack` leaves the old packed file or the new one.
