# Reviews

## 2027-01-07, at ca85224
No bug found.

### What I tried
All of it was on the built program.
- 800 drawn shows, half at each rate, against a model in exact fractions: `plan` with and without `--whole-seconds`, `pack` and `audit` with each plan, and an audit with drawn starts and edited labels. They were crowded around midnight, the tops of minutes, the overflow to infinity and the end of the day. All agreed.
- Every label of a day at 59.94, shuffled, and also as its own starts. No command took over 1.3 s.
- Skipped, non-drop and cut-off labels, CR LF, CR alone, UTF-16, a second byte-order mark, odd file names, swapped files and misused options.
- A packed file with starts, cut at every length, added to, and with each bit flipped. All 740 were refused.
- Outputs through hard, dangling and looping links, `link/../name`, pipes, descriptors and a terminal, and a standard output that's full or closed. `plan` piped into `pack`, and `pack` into `audit`.
- Labels that were added to, cut, rewritten or renamed over during a read, 40 packs to one file at once, and 30 packs sent a kill at different times.

### For the owner to decide
I saw each of these. They follow from a rule or a stated gap, but could hurt a user. The likeliest to matter is first. show.txt is the four labels in README.md.

1. **Packing onto an earlier packed file through standard output spoils it, and exits with 0.** After `pack show.txt -o a.hfk`, the command `pack show.txt -o /dev/stdout >> a.hfk` says nothing and leaves 52 bytes, which `audit` refuses. `1<> a.hfk` spoils it too, if there are now fewer labels. NOTES.md says that standard output is written in order, but also that it's a name for the file, and rule 10 says that packing over a packed file works. Only a packed file is lost. Should this be refused, as `>> notes.txt` is?
2. **Starts that never arrive are taken as no starts.** `plan missing.txt | pack show.txt -o a.hfk --starts /dev/stdin` shows `plan`'s error, but `pack` replaces a.hfk with a file in which all four keyframes move, and exits with 0. `cat show.txt | pack /dev/stdin -o a.hfk --starts /dev/stdin` does the same with no message, since the labels use up the pipe. With `< show.txt` in place of `cat`, none moves. An audit does list the moves. An empty plan is a good one, so the first can't be told apart, but should one pipe given for both be refused?
3. **A text file that begins with `HFKF` is replaced.** One holding `HFKF notes on the format` became a packed file, with exit code 0. The owner asked for this rule, and README.md gives it.
4. **A rewrite that keeps the labels' size and time isn't seen.** While `plan` read 5 million labels, I changed the first and the last in place, and put the file's time back. It planned for the old first label and the new last one, and exited with 0. README.md gives this gap.
5. **`plan --whole-seconds` gives 01:00:59;00 for 01:01:00;15,** where the ticket's rule gives a label that's skipped. This is the open question in NOTES.md. Such plans moved no keyframe.

Harmless: `-o /dev/zero` and `-o /dev/full` are refused with "access is denied", though README.md says that a device is written. /dev/null and a terminal are written.

### What's called proved
README.md said that each label's time from its start is proved, apart from its rounding. No claim covers turning frames into seconds, either: in a copy that used 1000/30000 s for a frame in place of 1001/30000, all 95 claims were still proved. The committed code has it right, and a test tries every frame of a day.

## 2027-01-07, second review, at 6fb5f13
No bug found. The five points above are still open.

### What I tried
All of it was on the built program, in places where the review above didn't look.
- Packed files that `pack` didn't write, with good checksums. Every allowed 16-bit time from four starts at each rate, and 6,000 drawn files, of which 2,083 had a bad version, rate, count, time or start. Each report or refusal agreed with a model in exact fractions.
- 3,895 runs of the three commands with one system call made to fail, and a limit on file size. Each gave the right answer or exited with 2. The labels, the starts and a text file given as the output never changed, and a packed file was always the whole old one or the whole new one.
- Read-only, write-only and unreadable files and folders, a name of 255 bytes, names that aren't UTF-8, and outputs such as `labels/` and `missing/../labels`.
- Labels typed at a terminal, a terminal that hangs up, pipes that don't block, named pipes whose other end comes late, and closed standard streams.
- Builds of 388f15e and a01dbad, from before each of the last two tickets. Their packed files, audits and plans match today's byte for byte, and the older one refuses a file with starts.
- A day's worth of labels at 59.94 in six awkward orders, such as reversed, all the same, and the day twice over. No command took over 1.8 s. Line numbers are right after 2.2 billion blank lines.
- README.md's figures of 64 and 32 seconds, 964 of 1,919 frames, and 14 bytes each. They're right.

### For the owner to decide
I saw each of these. The likeliest to matter is first. show.txt is the four labels in README.md.

1. **A second `--starts` silently drops the first.** Put the first two of show.txt's planned starts in s1, and the third in s2. `pack show.txt -o a.hfk --starts s1 --starts s2` says nothing, exits with 0 and uses only s2, so three keyframes move. The first file needn't even exist. `-o x1 -o x2` likewise leaves an old x1 as it was. Many commands let the last option win, and an audit does list the moves, but neither README.md nor NOTES.md gives the rule. Should a repeated option be refused?
2. **A forgotten `--rate 59.94` can give a clean audit.** If no label's frames are over 29, the labels may be good at both rates, and `audit` never says which rate it used. 00:00:40;01, 00:00:40;02, 00:00:41;10 and 00:00:50;20 give "0 of 4 keyframes changed frame" by default, and 3 of 4 at 59.94. Each is right for its rate, and the default is the owner's. Should the closing count name the rate?
3. **A huge file whose header has an impossible count is read whole.** After `printf 'HFKF\001\036\377\377\377\377\377\377\377\377' > big; truncate -s 2G big`, the command `audit big show.txt` takes 2 GB of memory before it refuses the file. A bad rate byte doesn't stop it sooner. With such a file of 8 GB and `ulimit -d 1000000`, it ran out of memory and exited with 102. This fits what README.md calls proved, but not rule 9 of NOTES.md, if such a header is "plainly wrong". I haven't counted it as a bug, since the file had to be made by hand: a whole day's packed file is at most 73 MB.

Harmless:
- If the disk fails at the very end of a save, `pack` exits with 2 though the new file is in place. A failure a little sooner can leave a hidden `.saving~` file beside the output.
- `-o /dev/fd/3` is refused with "access is denied" if it leads to an earlier packed file.
- `/dev/stdin` is refused if it's a socket. If it's an ordinary file, it's read from the top, even if the shell has already read a line of it.
