# keyaudit

keyaudit tells a video editor which keyframes land on a different frame when their times are stored as 16-bit floats. It packs a list of timecode labels into a small file, reads that file back, and lists each keyframe that moved, with its old and new labels.

Keyframes move because a 16-bit float gets coarser as it grows. It keeps every frame for the first 64 seconds at 29.97 fps, and for the first 32 at 59.94, but an hour in, it has just one value for every two seconds. The cure is to cut a show into sections and measure each time from its section's start, and keyaudit can find those starts for you.

## Drop-frame labels

A label such as `01:00:45;10` gives hours, minutes, seconds and frames. Labels count 30 frames to the second, but the video runs at only 29.97. To keep pace with the clock, drop-frame counting skips the first two labels of each minute, except in every tenth minute. So `00:00:59;29` is followed by `00:01:00;02`. At 59.94 fps, labels count 60 frames to the second and skip the first four. Only labels are skipped, and no picture is lost.

## Find the keyframes that move

Build the program with `stet build`, which writes tmp/main. Put your labels in a text file, one `HH:MM:SS;FF` to a line. Then `pack` them, and `audit` the packed file against them:

    $ printf '%s\n' '01:00:01;01' '01:00:45;10' '01:10:00;05' '19:00:00;00' > tmp/show.txt
    $ tmp/main pack tmp/show.txt -o tmp/show.hfk
    $ tmp/main audit tmp/show.hfk tmp/show.txt
    line 1: 01:00:01;01 -> 01:00:02;00 (+29 frames)
    line 2: 01:00:45;10 -> 01:00:45;29 (+19 frames)
    line 3: 01:10:00;05 -> 01:10:00;00 (-5 frames)
    line 4: 19:00:00;00 -> infinity (too late for a 16-bit float)
    4 of 4 keyframes changed frame at 29.97 fps

The list goes to standard output, and the closing count to standard error. Labels may repeat and come in any order, and blank lines are ignored. A label that drop-frame counting skips, such as `00:01:00;00`, is rejected with its line number.

The rate is 29.97 unless you give `pack` and `plan` the option `--rate 59.94`. `audit` takes the rate and any starts from the packed file. Check the rate in its closing count, since labels may be good at both rates and move at just one.

| Exit code | Meaning |
|-|-|
| 0 | The command worked. For `audit`, no keyframe moved. `plan` gives 0 even if it has no start to print. |
| 1 | `audit` found a keyframe that moved. |
| 2 | The input was bad, or a file couldn't be read, written or replaced. |
| 141 | The reader of standard output went away. |

## Keep every frame

The times above were measured from midnight. To keep every keyframe on its frame, let `plan` choose starts, and pack with them:

    $ tmp/main plan tmp/show.txt > tmp/starts.txt
    $ cat tmp/starts.txt
    01:00:01;01
    01:10:00;05
    19:00:00;00
    $ tmp/main pack tmp/show.txt -o tmp/show.hfk --starts tmp/starts.txt
    $ tmp/main audit tmp/show.hfk tmp/show.txt
    0 of 4 keyframes changed frame at 29.97 fps

`plan` takes the keyframes in time order, and makes a start of each one that would move if it were measured from the start before. This needn't give the fewest starts.

For round starts, which are easier to type, add `--whole-seconds`:

    $ tmp/main plan tmp/show.txt --whole-seconds
    01:00:01;00
    01:10:00;00
    19:00:00;00

Each start is then its keyframe's label with the frames set to 00. If drop-frame counting skips that label, the start is the whole second before, so `01:01:00;15` gives `01:00:59;00`. Later keyframes are judged from the rounded start, so the plan may have more starts or fewer.

You can also write the starts yourself, as labels in any order. A keyframe is measured from the latest start that's at or before it, or from `00:00:00;00` if there's none. It keeps that start until you pack again, even if you edit its label into another section.

## How a time is stored and read back

A keyframe's time is the real time, in seconds, from its start's frame to its own. It's read back on its start's frame plus the nearest whole number of frames, or the later one in a tie. A player that rounds down will see other frames: at 29.97 it would move 964 of the first 1,919, where keyaudit lists none.

From 65,520 seconds after its start, which is 18 h 12 min, a time is stored as infinity, and is listed that way since it's on no frame. A time that lands after the day's last frame is listed as `past the end of the day`, with its shift.

The packed format is described at the top of src/packed.stet. Keyframes in time order take at most 2 bytes each, with 16 for each start and 48 besides. In any other order they can take up to 14 bytes each, since a start is stored wherever the section changes.

Every label of a day at 59.94, which is 5.2 million keyframes, packs in about 0.3 s, and audits in about 0.5 s and 190 MB. Shuffled, it's planned in about 0.4 s, with or without `--whole-seconds`, and with every label as a start it packs in about 1.5 s and 260 MB.

## Which files `pack` replaces

`pack` never writes over your labels or your starts. It replaces another ordinary file only if that's empty or starts with `HFKF`, as a packed file does, whatever name or link leads to it. Any other file is refused and left as it was, and so is one whose first bytes can't be read. No option forces it, so delete the file yourself.

This check has two limits. A file is judged by its first four bytes alone, so a damaged packed file is replaced, and so is any other file that starts with `HFKF`. And a file that another program writes between the check and the save isn't seen.

## Rare cases

- An option that takes a value is refused if it's given twice, even with the same value. `-o` and `--out` are one option.
- Any input may come from a pipe. But an empty file of starts is a good one, so **if a `plan` that's piped into `pack` fails, `pack` packs with no starts** and exits with 0. Save the plan in a file and check its exit code first, or audit afterwards.
- One pipe, by whatever names, is refused as both inputs of `pack` or of `audit`, before it's read or waited on. Two pipes work, and so does one ordinary file as both labels and starts.
- `pack` writes to a pipe, a terminal or /dev/null without looking at what it holds. Not every device can be written: `-o /dev/zero` and `-o /dev/full` are refused with "access is denied".
- `-o /dev/stdout > show.hfk` works. But `pack` refuses an ordinary file that has anything in it if standard output or standard error is redirected to it, as in `-o /dev/stdout >> show.hfk`. The message still goes to standard error, so with `2>> show.hfk` it's added to that file, which spoils it.
- `audit` refuses a packed file at once if its header has an unknown rate, or if it's an ordinary file whose size isn't what its header gives. A pipe's size can't be known beforehand, so one with a false count is read into memory until it ends or passes the size in its header. A file of the right size is read whole too, since there's no cap on the count of keyframes.

## What's proved

`stet prove` shows that what follows holds for every input, so long as no other program changes a file while a command is using it. It rests on three jobs that are only tested:
- Turning a count of frames into seconds and rounding that to a 16-bit float, and reading such a float back as seconds.
- Passing the command line's files and options to the command, and making its result the exit code.
- Writing out the bytes that `pack` has made.

**An audit lists exactly the keyframes that moved.** When it succeeds, it has listed each keyframe that's read back on a different frame from its label, once and in order, and nothing else. Each line has the line number, the label as you wrote it, and where the keyframe is now, which is the nearest frame to its time unless that's infinity. The result is 0 if there are none, and otherwise 1. An audit changes no file, and lists nothing until it has accepted both files.

**Labels are read and counted correctly.** Text is accepted as a label if and only if it's `HH:MM:SS;FF` and drop-frame counting reaches it. A label comes back the same from its frame number or its text, a later label is a later frame, and none is as much as 0.2 s from the clock. A file gives one keyframe for each label, in order, or is refused at its first bad line. However long a line is, only a label's worth of it is kept, beside the buffer for one read.

**A packed file gives back what was stored.** `pack` stores the rate and each label's time from its start, and reading gives back just those. A file that can be read is accepted if and only if the whole of it is good, and none can crash the decoder. A good file is refused once any one byte is changed, or it's cut short or added to, though wider damage could happen to keep the same CRC-32. Reading stops once a header is seen to be missing, or to have an unknown rate or the wrong size for the file.

**Packing doesn't destroy your other files.** Only `pack` can change a file, and only its output. It saves only after it has accepted the labels and any starts, and found that the output is neither. It saves over an ordinary file that has something in it only if that starts with `HFKF`, and is neither standard output nor standard error. It succeeds only if the save did.

**A plan keeps every frame,** with or without `--whole-seconds`. If keyframes are packed with the starts that are planned for them, at the same rate, an audit finds no move. `plan` prints nothing until it has accepted the labels, and then just those starts, earliest first and none twice. Each is a keyframe that would have moved from the start before, or with `--whole-seconds` the latest whole second at or before that keyframe. Carrying the starts from `plan`'s output to `pack --starts` is only tested.

**A command fails only for a reason.** Any of them may fail for a bad line, for labels that are seen to change while they're read, or for a read or a write that fails. `pack` and `audit` also refuse one pipe as both inputs, and never read the same pipe twice. Beyond that, `audit` fails only for a damaged packed file or counts that differ. `pack` fails only to protect a file, or if a redirected output turns out longer than what was written to it.

## What's only tested

`stet test --scripts` runs the tests beside each module, those of whole commands in src/end_to_end/, and the scripts in test/, which try the built program.

- Each frame's time is stored as the nearest 16-bit float, and each bit pattern is read as IEEE 754 says. The tests try every frame of a day at both rates, and all 65,536 patterns. The program also checks on every call that a time doesn't round to a NaN or a negative number, and that a finite one is read back in range.
- All three commands agree with plain models, on generated input and on every label of a day at both rates. For `pack` and `audit` that's without starts. With starts, the report is compared on a shuffled sample of a day, and the packed file's size is checked for keyframes in time order.
- The command line reaches the right command, an option's second value is refused, and the exit codes are right. So are the messages on standard error, including the closing count and which refusal comes first.
- Labels that are rewritten during a command are taken as all old or all new, or are refused. A change is seen by the file's size and time, so one that keeps both is missed.
- Links, pipes and /dev/null behave as described above. A huge line that's no label, a terabyte with a false header, and a huge output that can't be replaced are each refused at once.
- When `pack` succeeds, an ordinary output is exactly one whole packed file, however it's named or redirected. A kill, a power loss or a failing disk during `pack` leaves the old packed file or the new one.
