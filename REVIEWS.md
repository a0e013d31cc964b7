# Reviews

## 2027-01-07, at ca85224
No bug found.

### What I tried
All of it was on the built program.
- 800 drawn shows, half at each rate, against a model in exact fractions: `plan` with and without `--whole-seconds`, `pack` and `audit` with each plan, and an audit with drawn starts and edited labels. They were crowded around midnight, the tops of minutes, the overflow to infinity and the end of the day. All agreed.
- Every label of a day at 59.94, shuffled, and also as its own starts. No command took over 1.3 s.
- Skipped, non-drop and cut-off labels, CR LF, CR alone, UTF-16, a second byte-order mark, odd file names, swapped files and misused options.
- A packed file with starts, cut at every length, added to, and with each bit flipped. All 740 were refused.
- Outputs through hard, dangling and looping links, `link/../name`, pipes, descriptors and a terminal, and a standard output that's full or closed. `plan` piped into `pack`, and `pack` into `audit`.
- Labels that were added to, cut, rewritten or renamed over during a read, 40 packs to one file at once, and 30 packs sent a kill at different times.

### For the owner to decide
I saw each of these. They follow from a rule or a stated gap, but could hurt a user. The likeliest to matter is first. show.txt is the four labels in README.md.

1. **Packing onto an earlier packed file through standard output spoils it, and exits with 0.** After `pack show.txt -o a.hfk`, the command `pack show.txt -o /dev/stdout >> a.hfk` says nothing and leaves 52 bytes, which `audit` refuses. `1<> a.hfk` spoils it too, if there are now fewer labels. NOTES.md says that standard output is written in order, but also that it's a name for the file, and rule 10 says that packing over a packed file works. Only a packed file is lost. Should this be refused, as `>> notes.txt` is?
2. **Starts that never arrive are taken as no starts.** `plan missing.txt | pack show.txt -o a.hfk --starts /dev/stdin` shows `plan`'s error, but `pack` replaces a.hfk with a file in which all four keyframes move, and exits with 0. `cat show.txt | pack /dev/stdin -o a.hfk --starts /dev/stdin` does the same with no message, since the labels use up the pipe. With `< show.txt` in place of `cat`, none moves. An audit does list the moves. An empty plan is a good one, so the first can't be told apart, but should one pipe given for both be refused?
3. **A text file that begins with `HFKF` is replaced.** One holding `HFKF notes on the format` became a packed file, with exit code 0. The owner asked for this rule, and README.md gives it.
4. **A rewrite that keeps the labels' size and time isn't seen.** While `plan` read 5 million labels, I changed the first and the last in place, and put the file's time back. It planned for the old first label and the new last one, and exited with 0. README.md gives this gap.
5. **`plan --whole-seconds` gives 01:00:59;00 for 01:01:00;15,** where the ticket's rule gives a label that's skipped. This is the open question in NOTES.md. Such plans moved no keyframe.

Harmless: `-o /dev/zero` and `-o /dev/full` are refused with "access is denied", though README.md says that a device is written. /dev/null and a terminal are written.

### What's called proved
README.md said that each label's time from its start is proved, apart from its rounding. No claim covers turning frames into seconds, either: in a copy that used 1000/30000 s for a frame in place of 1001/30000, all 95 claims were still proved. The committed code has it right, and a test tries every frame of a day.
