#!/bin/sh
# Tests the output and exit codes of the built program, $PROGRAM. It runs in an empty folder.
set -eu

# Runs a command, saves what it prints in the files out and err, and checks its exit code.
expect_exit() {
  expected_code=$1
  shift
  code=0
  "$@" > out 2> err || code=$?
  if [ "$code" != "$expected_code" ]; then
    echo "$*: expected exit code $expected_code, but got $code: $(cat err)"
    exit 1
  fi
}

expect_text() {
  grep -qF -- "$2" "$1" || { echo "expected '$2' in $1, but got: $(cat "$1")"; exit 1; }
}

# Pipes the file $1 and then 100 MB of zeros into a command, which has to refuse them early on.
expect_early_refusal() {
  start=$1
  shift
  { cat "$start" && head -c 100000000 /dev/zero && touch all_read; } | expect_exit 2 "$@"
  test ! -e all_read || { echo "$*: read all of $start and 100 MB more"; exit 1; }
}

# Packs standard input to $1, which has to be refused.
expect_not_replaced() {
  expect_exit 2 "$PROGRAM" pack /dev/stdin -o "$1"
  test ! -s out
  test "$(cat err)" = "keyaudit: $1: won't replace a file that isn't a packed keyframe file"
}

# Runs the program with arguments that name one pipe as both inputs.
expect_one_pipe() {
  expect_exit 2 timeout 10 "$PROGRAM" "$@"
  test ! -s out
  expect_text err 'are the same pipe'
}

printf '00:00:01;00\n00:10:00;05\n' > show.txt
expect_exit 0 "$PROGRAM" pack show.txt -o show.hfk
test "$(wc -c < show.hfk)" -eq 22

# A pipe may pause inside a byte-order mark or a label.
{ printf '\357'; sleep 0.1; printf '\273\27700:00:01;00\n00:1'; sleep 0.1; printf '0:00;05'; } |
  expect_exit 1 "$PROGRAM" audit show.hfk /dev/stdin
test "$(cat out)" = 'line 2: 00:10:00;05 -> 00:10:00;00 (-5 frames)'

# The first bad line ends the reading, even if the input never ends.
yes | expect_exit 2 "$PROGRAM" audit show.hfk /dev/stdin
expect_text err '/dev/stdin:1: expected a label'

# A movie that's given by mistake is refused without being read into memory.
expect_early_refusal /dev/null "$PROGRAM" audit /dev/stdin show.txt
expect_text err "isn't a packed keyframe file"
expect_early_refusal show.hfk "$PROGRAM" audit /dev/stdin show.txt
expect_text err "its size doesn't match"
expect_early_refusal /dev/null "$PROGRAM" pack /dev/stdin -o movie.hfk
expect_text err '/dev/stdin:1: expected a label'
expect_early_refusal show.txt "$PROGRAM" audit show.hfk /dev/stdin
expect_text err '/dev/stdin:3: expected a label'
expect_early_refusal show.txt "$PROGRAM" pack show.txt -o movie.hfk --starts /dev/stdin
expect_text err '/dev/stdin:3: expected a label'
expect_early_refusal show.txt "$PROGRAM" plan /dev/stdin
expect_text err '/dev/stdin:3: expected a label'

# A plan can be piped in as the starts.
"$PROGRAM" plan show.txt | expect_exit 0 "$PROGRAM" pack show.txt -o planned.hfk --starts /dev/stdin
expect_exit 0 "$PROGRAM" audit planned.hfk show.txt
expect_early_refusal planned.hfk "$PROGRAM" audit /dev/stdin show.txt
expect_text err "its size doesn't match"

# A link is another name for the labels or the starts, so it can't be the output.
ln -s show.txt link
expect_exit 2 "$PROGRAM" pack show.txt -o link
expect_text err 'would overwrite the labels'
ln show.txt hard_link
expect_exit 2 "$PROGRAM" pack show.txt -o hard_link
expect_text err 'would overwrite the labels'
expect_exit 2 "$PROGRAM" pack /dev/null -o link --starts hard_link
expect_text err 'would overwrite the starts'

# Labels and starts that come through a pipe are safe too.
cp show.txt a.txt
cat a.txt | expect_not_replaced a.txt
cat a.txt | expect_exit 2 "$PROGRAM" pack show.txt -o a.txt --starts /dev/stdin
expect_text err "a.txt: won't replace"
cmp a.txt show.txt

# A file is judged by what it holds, whatever name or link leads to it.
ln -s a.txt a_link
ln a.txt a_hard_link
expect_not_replaced a_link < show.txt
expect_not_replaced a_hard_link < show.txt
expect_exit 2 sh -c '"$PROGRAM" pack show.txt -o /dev/stdout 1<> a.txt'
expect_text err "/dev/stdout: won't replace"
cmp a.txt show.txt

printf 'HFKF, damaged' > old.hfk
ln -s old.hfk old_link
ln -s absent.hfk dangling_link
expect_exit 0 "$PROGRAM" pack show.txt -o old_link
expect_exit 0 "$PROGRAM" pack show.txt -o dangling_link
cmp old.hfk show.hfk
cmp absent.hfk show.hfk

# A standard stream adds to a file or writes over its start, which would spoil a packed file.
ln -s /dev/stdout stdout_link
for output in '/dev/stdout >>' '/dev/stdout 1<>' 'stdout_link >>' 'old.hfk >>'; do
  expect_exit 2 sh -c "\"\$PROGRAM\" pack /dev/null -o $output old.hfk"
  expect_text err "won't replace"
  cmp old.hfk show.hfk
done

# The message goes to standard error even if that's the output.
expect_exit 2 sh -c '"$PROGRAM" pack show.txt -o /dev/stderr 2>> old.hfk'
message="keyaudit: /dev/stderr: won't replace a file that standard output or error is redirected to"
{ cat show.hfk && echo "$message"; } | cmp - old.hfk

# This terabyte takes no space, but it would take minutes to read.
dd if=/dev/null of=huge.mov bs=1048576 seek=1048576 2> err
expect_exit 2 timeout 10 "$PROGRAM" pack show.txt -o huge.mov
expect_text err "huge.mov: won't replace"
test "$(wc -c < huge.mov)" -eq 1099511627776
rm huge.mov

# Standard output, a device and a pipe are written. Reading this pipe first would wait forever.
"$PROGRAM" pack show.txt -o /dev/stdout > new.hfk
cmp new.hfk show.hfk
"$PROGRAM" pack show.txt -o /dev/stdout | cmp - show.hfk
expect_exit 0 "$PROGRAM" pack show.txt -o /dev/null
mkfifo pipe
timeout 10 cat pipe > piped.hfk &
expect_exit 0 timeout 10 "$PROGRAM" pack show.txt -o pipe
wait
cmp piped.hfk show.hfk

# One pipe can't be both inputs, since the first would use it up. Nobody writes to the named one.
ln -s pipe pipe_link
ln pipe pipe_hard_link
for names in /dev/stdin:/dev/stdin /dev/fd/0:/dev/fd/3 pipe:pipe pipe_link:pipe_hard_link; do
  first=${names%:*} second=${names#*:}
  cat show.txt | expect_one_pipe pack "$first" -o unwritten.hfk --starts "$second" 3<&0
  cat show.hfk | expect_one_pipe audit "$first" "$second" 3<&0
done
test ! -e unwritten.hfk

# What's in the pipe is left there.
cat show.txt | { expect_one_pipe pack /dev/stdin -o show.txt --starts /dev/stdin; cmp - show.txt; }

# An output that's one of the inputs is reported first.
expect_exit 2 timeout 10 "$PROGRAM" pack pipe -o pipe_link --starts pipe
expect_text err 'would overwrite the labels'

# Two pipes work, and so does one ordinary file or device as both.
cat show.txt | { cat show.txt | "$PROGRAM" pack /dev/fd/3 -o two.hfk --starts /dev/stdin; } 3<&0
cat two.hfk | { cat show.txt | expect_exit 0 "$PROGRAM" audit /dev/fd/3 /dev/stdin; } 3<&0
expect_exit 0 "$PROGRAM" pack /dev/stdin -o one.hfk --starts /dev/stdin < show.txt
cmp one.hfk two.hfk
expect_exit 0 "$PROGRAM" pack /dev/null -o none.hfk --starts /dev/null

# A second input that can't be looked at doesn't hide a fault in a pipe that's the first.
ln -s loop loop
echo bad | expect_exit 2 "$PROGRAM" pack /dev/stdin -o unwritten.hfk --starts loop
expect_text err '/dev/stdin:1: expected a label'
echo bad | expect_exit 2 "$PROGRAM" audit /dev/stdin loop
expect_text err "isn't a packed keyframe file"

# An unknown rate is refused without waiting for the rest, which here never comes.
exec 4<> pipe
printf 'HFKF\001\031' >&4
expect_exit 2 timeout 10 "$PROGRAM" audit pipe show.txt
expect_text err 'frame rate'
exec 4>&-

# A terabyte with a false count of keyframes or of runs is refused at once.
most='\377\377\377\377\377\377\377\377'
for header in "HFKF\001\036$most" "HFKF\002\036\001\0\0\0\0\0\0\0$most"; do
  printf "$header" > huge.hfk
  dd if=/dev/null of=huge.hfk bs=1048576 seek=1048576 2> err
  expect_exit 2 timeout 5 "$PROGRAM" audit huge.hfk show.txt
  expect_text err "its size doesn't match"
  expect_exit 2 timeout 5 "$PROGRAM" audit /dev/stdin show.txt < huge.hfk
  expect_text err "its size doesn't match"
done
rm huge.hfk

# A good file is accepted from a pipe, wherever that pauses.
for size in 5 6 14 18 21 22; do
  { head -c $size two.hfk; sleep 0.1; tail -c +$((size + 1)) two.hfk; } |
    expect_exit 0 "$PROGRAM" audit /dev/stdin show.txt
done

expect_exit 2 "$PROGRAM" pack missing -o show.hfk
expect_text err 'no such file or folder'

expect_exit 0 "$PROGRAM" --help
expect_text out usage
