#!/bin/sh
# Tests the output and exit codes of the built program, $PROGRAM. It runs in an empty folder.
set -eu

# Runs a command, saves what it prints in the files out and err, and checks its exit code.
expect_exit() {
  expected_code=$1
  shift
  code=0
  "$@" > out 2> err || code=$?
  if [ "$code" != "$expected_code" ]; then
    echo "$*: expected exit code $expected_code, but got $code: $(cat err)"
    exit 1
  fi
}

expect_text() {
  grep -qF -- "$2" "$1" || { echo "expected '$2' in $1, but got: $(cat "$1")"; exit 1; }
}

# Takes what the refusal calls the input, and then the command.
expect_too_large() {
  input=$1
  shift
  expect_exit 2 "$@"
  echo "prefetch: the $input is larger than 100MB" | cmp - err
  cmp /dev/null out
}

examples=$(dirname "$0")/../examples
cp "$examples/wedding.timeline" film
expect_exit 1 "$PROGRAM" film
expect_text out 'Not smooth: 82 stalls'
expect_text out '  copy aerial 500-649 to laptop'

grep '^  copy ' out >> film
expect_exit 0 "$PROGRAM" < film
expect_text out 'Smooth: the film plays without a stall.'

expect_exit 1 "$PROGRAM" --edl "$examples/feast.edl" "$examples/feast.timeline"
expect_text out 'Not smooth: 75 stalls'
expect_text out '  copy DRONE1 09:00:58:10-09:01:02:09 to laptop'

# A verdict that nobody received mustn't exit as smooth.
if [ -w /dev/full ]; then
  expect_exit 3 sh -c '"$PROGRAM" film > /dev/full'
  expect_exit 3 sh -c '"$PROGRAM" --plan film > /dev/full'
  expect_text err 'the output is incomplete'
fi

# This plan is larger than a pipe holds, so the program is still writing when its reader stops.
printf 'rate 25\npool 1GB\ndrive d 90MB/s seek 14ms\nclip a 1MB on d\nshot a 1-100000\n' > long
{ "$PROGRAM" --plan long || echo $? > code; } | head -n 1 > /dev/null
expect_text code 141

# The longest film that's accepted.
printf 'rate 60\npool 1GB\ndrive d 90MB/s seek 14ms\nclip a 1MB on d\nshot a 1-25000000\n' > longest
expect_exit 0 "$PROGRAM" longest
expect_text out '25,000,000 pictures'

# Footage that's given in place of the timeline. The file is sparse, so it takes no space on disk.
printf '\377' > movie
dd if=/dev/null of=movie bs=1000000 seek=2000 2> /dev/null
expect_too_large timeline "$PROGRAM" movie
expect_too_large timeline "$PROGRAM" < movie

# A file of zero bytes is one long word, and only its start is quoted.
head -c 100000000 /dev/zero > zeros
expect_exit 2 "$PROGRAM" zeros
[ "$(wc -c < err)" -lt 400 ] || { echo "the refusal has $(wc -c < err) bytes"; exit 1; }
expect_text err '\x00..."'

# Input that never ends.
expect_too_large timeline "$PROGRAM" /dev/zero
expect_too_large timeline sh -c 'yes | "$PROGRAM" --plan'

# The largest input that's accepted, with the film at its very end, and then one byte more.
{ head -c $((100000000 - $(wc -c < film))) /dev/zero | tr '\0' ' '; cat film; } > padded
expect_exit 0 "$PROGRAM" padded
expect_exit 0 sh -c 'cat padded | "$PROGRAM"'
echo >> padded
expect_too_large timeline "$PROGRAM" padded
expect_too_large timeline sh -c 'cat padded | "$PROGRAM"'

# An EDL has the same limit, and may come from a pipe too.
grep -Ev '^(shot|dissolve)' film > drives
echo '001 vows V C 10:00:00:00 10:00:02:00 01:00:00:00 01:00:02:00' > cut
{ head -c $((100000000 - $(wc -c < cut))) /dev/zero | tr '\0' ' '; cat cut; } > padded
expect_exit 0 "$PROGRAM" --edl padded drives
expect_exit 0 sh -c 'cat padded | "$PROGRAM" --edl /dev/stdin drives'
echo >> padded
for edl in padded movie /dev/zero; do
  expect_too_large EDL "$PROGRAM" --edl $edl drives
done

expect_exit 2 "$PROGRAM" missing
expect_text err 'no such file or folder'

expect_exit 0 "$PROGRAM" --help
expect_text out usage
