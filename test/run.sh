#!/bin/sh
# Tries the built program, $PROGRAM, on what the simulated machine can't show: pipes, links, devices
# and huge files. redirected.py has the outputs that are redirected to a file.
#
# Each check_ function runs in a new folder that has only show.txt and its packed file, show.hfk.
# To run just some, name them: PROGRAM=$PWD/tmp/main test/run.sh check_help
set -u

fail() {
  echo "$*" >&2
  exit 1
}

# Runs the program with the arguments after $1, which is the exit code that it has to give within
# $time_limit seconds. What it prints is saved in the files out and err.
time_limit=10
expect_exit() {
  expected_code=$1
  shift
  code=0
  timeout "$time_limit" "$PROGRAM" "$@" > out 2> err || code=$?
  [ "$code" = "$expected_code" ] ||
    fail "$*: expected exit code $expected_code, but got $code: $(cat err)"
}

expect_text() {
  grep -qF -- "$2" "$1" || fail "expected '$2' in $1, but got: $(cat "$1")"
}

expect_only_line() {
  [ "$(cat "$1")" = "$2" ] || fail "expected just '$2' in $1, but got: $(cat "$1")"
}

expect_same() {
  cmp "$1" "$2" || fail "expected $1 to hold the same as $2"
}

expect_size() {
  [ "$(wc -c < "$1")" -eq "$2" ] || fail "expected $2 bytes in $1, but got $(wc -c < "$1")"
}

# Runs the program with the arguments after $1, which has to be in the message that refuses them.
expect_refusal() {
  message=$1
  shift
  expect_exit 2 "$@"
  expect_size out 0
  expect_text err "$message"
}

# The same, after a first argument: a file that's piped in before 100 MB of zeros, which mustn't all
# be read.
expect_early_refusal() {
  first_part=$1
  shift
  { cat "$first_part" && head -c 100000000 /dev/zero && touch all_read; } | expect_refusal "$@"
  [ ! -e all_read ] || fail "$*: read all of $first_part and 100 MB more"
}

# Packs standard input to $1, which has to be refused.
expect_not_replaced() {
  expect_refusal "won't replace" pack /dev/stdin -o "$1"
  expect_only_line err "keyaudit: $1: won't replace a file that isn't a packed keyframe file"
}

# Pads a file with zeros that take no space, but would take minutes to read.
grow_to_terabyte() {
  dd if=/dev/null of="$1" bs=1048576 seek=1048576 2> err || fail "can't grow $1: $(cat err)"
}

# Makes sections.hfk from show.txt. It has starts, and so the longer header, and no keyframe moves.
pack_with_starts() {
  expect_exit 0 pack show.txt -o sections.hfk --starts show.txt
}

# Ordinary use

check_help() {
  expect_exit 0 --help
  expect_text out usage
}

check_packed_size() {
  expect_size show.hfk 22
}

check_missing_labels_are_refused() {
  expect_refusal 'no such file or folder' pack missing -o show.hfk
}

# Inputs from pipes

check_labels_may_pause_inside_a_byte_order_mark_or_a_label() {
  { printf '\357'; sleep 0.1; printf '\273\27700:00:01;00\n00:1'; sleep 0.1; printf '0:00;05'; } |
    expect_exit 1 audit show.hfk /dev/stdin
  expect_only_line out 'line 2: 00:10:00;05 -> 00:10:00;00 (-5 frames)'
}

check_a_packed_file_may_pause_inside_its_header() {
  pack_with_starts
  for size in 5 6 14 18 21 22; do
    { head -c $size sections.hfk; sleep 0.1; tail -c +$((size + 1)) sections.hfk; } |
      expect_exit 0 audit /dev/stdin show.txt
  done
}

check_a_plan_can_be_piped_in_as_the_starts() {
  "$PROGRAM" plan show.txt | expect_exit 0 pack show.txt -o planned.hfk --starts /dev/stdin
  expect_exit 0 audit planned.hfk show.txt
}

check_two_pipes_work_and_so_does_one_file_or_device_as_both_inputs() {
  cat show.txt | { cat show.txt | expect_exit 0 pack /dev/fd/3 -o two --starts /dev/stdin; } 3<&0
  cat two | { cat show.txt | expect_exit 0 audit /dev/fd/3 /dev/stdin; } 3<&0
  expect_exit 0 pack /dev/stdin -o one --starts /dev/stdin < show.txt
  expect_same one two
  expect_exit 0 pack /dev/null -o none --starts /dev/null
}

# Nobody writes to the named pipe, so opening it would wait forever.
check_one_pipe_is_refused_as_both_inputs() {
  mkfifo pipe
  ln -s pipe link
  ln pipe hard_link
  for names in /dev/stdin:/dev/stdin /dev/fd/0:/dev/fd/3 pipe:pipe link:hard_link; do
    first=${names%:*} second=${names#*:}
    cat show.txt | expect_refusal 'are the same pipe' pack "$first" -o new --starts "$second" 3<&0
    cat show.hfk | expect_refusal 'are the same pipe' audit "$first" "$second" 3<&0
  done
  [ ! -e new ] || fail "a refused pack wrote its output"
}

check_one_pipe_as_both_inputs_is_left_unread() {
  cat show.txt | {
    expect_refusal 'are the same pipe' pack /dev/stdin -o show.txt --starts /dev/stdin
    expect_same - show.txt
  }
}

check_an_output_that_is_an_input_is_reported_before_one_pipe() {
  mkfifo pipe
  ln -s pipe link
  expect_refusal 'would overwrite the labels' pack pipe -o link --starts pipe
}

# The system can't look at a link to itself.
check_a_bad_first_input_is_reported_before_a_looped_second() {
  ln -s loop loop
  echo bad | expect_refusal '/dev/stdin:1: expected a label' pack /dev/stdin -o new --starts loop
  echo bad | expect_refusal "isn't a packed keyframe file" audit /dev/stdin loop
}

# Inputs that are plainly wrong, such as a movie that's given by mistake

check_the_first_bad_line_ends_the_reading() {
  bad_first='/dev/stdin:1: expected a label' bad_third='/dev/stdin:3: expected a label'
  yes | expect_refusal "$bad_first" audit show.hfk /dev/stdin
  expect_early_refusal /dev/null "$bad_first" pack /dev/stdin -o new
  expect_early_refusal show.txt "$bad_third" audit show.hfk /dev/stdin
  expect_early_refusal show.txt "$bad_third" pack show.txt -o new --starts /dev/stdin
  expect_early_refusal show.txt "$bad_third" plan /dev/stdin
}

check_no_header_or_too_many_bytes_end_the_reading() {
  pack_with_starts
  expect_early_refusal /dev/null "isn't a packed keyframe file" audit /dev/stdin show.txt
  expect_early_refusal show.hfk "its size doesn't match" audit /dev/stdin show.txt
  expect_early_refusal sections.hfk "its size doesn't match" audit /dev/stdin show.txt
}

# The pipe stays open, and the rest never comes.
check_an_unknown_rate_is_refused_without_waiting() {
  mkfifo pipe
  exec 4<> pipe
  printf 'HFKF\001\031' >&4
  expect_refusal 'frame rate' audit pipe show.txt
}

check_a_terabyte_with_a_false_count_of_keyframes_or_runs_is_refused_at_once() {
  time_limit=5
  most='\377\377\377\377\377\377\377\377'
  for header in "HFKF\001\036$most" "HFKF\002\036\001\0\0\0\0\0\0\0$most"; do
    printf "$header" > huge.hfk
    grow_to_terabyte huge.hfk
    expect_refusal "its size doesn't match" audit huge.hfk show.txt
    expect_refusal "its size doesn't match" audit /dev/stdin show.txt < huge.hfk
  done
}

# Outputs

check_a_link_to_an_input_is_refused_as_the_output() {
  ln -s show.txt link
  ln show.txt hard_link
  expect_refusal 'would overwrite the labels' pack show.txt -o link
  expect_refusal 'would overwrite the labels' pack show.txt -o hard_link
  expect_refusal 'would overwrite the starts' pack /dev/null -o link --starts hard_link
}

check_an_input_that_comes_through_a_pipe_is_not_overwritten() {
  cp show.txt a.txt
  cat a.txt | expect_not_replaced a.txt
  cat a.txt | expect_refusal "a.txt: won't replace" pack show.txt -o a.txt --starts /dev/stdin
  expect_same a.txt show.txt
}

check_a_link_to_another_file_is_not_replaced() {
  cp show.txt a.txt
  ln -s a.txt link
  ln a.txt hard_link
  expect_not_replaced link < show.txt
  expect_not_replaced hard_link < show.txt
  expect_same a.txt show.txt
}

check_a_link_to_a_packed_file_or_to_nothing_is_followed() {
  printf 'HFKF, damaged' > old.hfk
  ln -s old.hfk link
  ln -s absent.hfk dangling_link
  expect_exit 0 pack show.txt -o link
  expect_exit 0 pack show.txt -o dangling_link
  expect_same old.hfk show.hfk
  expect_same absent.hfk show.hfk
}

check_a_terabyte_is_refused_at_once_as_the_output() {
  grow_to_terabyte huge.mov
  expect_refusal "huge.mov: won't replace" pack show.txt -o huge.mov
  expect_size huge.mov 1099511627776
}

# If `pack` read the named pipe before it wrote, it would wait forever.
check_a_pipe_is_written() {
  "$PROGRAM" pack show.txt -o /dev/stdout | expect_same - show.hfk
  mkfifo pipe
  timeout 10 cat pipe > piped.hfk &
  expect_exit 0 pack show.txt -o pipe
  wait
  expect_same piped.hfk show.hfk
}

check_dev_null_is_written() {
  expect_exit 0 pack show.txt -o /dev/null
}

# Runs a check in a shell of its own, which stops at the first command that fails. That only works
# outside an `if` or a `||`, so the loop below looks at $? instead.
run_in_new_folder() (
  set -e
  folder=$(mktemp -d "$PWD/check.XXXXXX")
  trap 'rm -r "$folder"' EXIT
  cd "$folder"
  printf '00:00:01;00\n00:10:00;05\n' > show.txt
  expect_exit 0 pack show.txt -o show.hfk
  "$1"
)

checks=${*:-$(sed -n 's/^\(check_[a-z0-9_]*\)().*/\1/p' "$0")}
[ -n "$checks" ] || fail "found no checks in $0"
status=0
for check in $checks; do
  run_in_new_folder "$check"
  [ $? = 0 ] || { echo "failed: $check" >&2; status=1; }
done
exit $status
