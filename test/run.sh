#!/bin/sh
# Tests the output and exit codes of the built program, $PROGRAM. It runs in an empty folder.
set -eu
. "$(dirname "$0")/helpers.sh"

examples=$(dirname "$0")/../examples

expect_exit 0 "$PROGRAM" run "$examples/curves.job"
expect_text out 'x + 8 has 9912 points'
mv out uninterrupted

expect_exit 0 "$PROGRAM" run "$examples/curves.job" --freeze-after 300000 --save window
expect_text window/steps.txt "a helper, in place of the group's founder"
mv out before
expect_exit 0 "$PROGRAM" restore window
cat before out | diff uninterrupted -

expect_exit 0 "$PROGRAM" show window
expect_text out 'read pipe 0, with 40 bytes unread'

# If output is lost, the old image stays, so that another try can print it again.
cp window/checkpoint.img old.img
expect_exit 3 sh -c '"$PROGRAM" restore window --freeze-after 200000 --save window > /dev/full'
expect_text err 'output was lost'
cmp old.img window/checkpoint.img

# A job that makes no system calls is still saved by the real clock.
write_spin_job
expect_exit 0 "$PROGRAM" run spin.job --every 1s --freeze-after 3s --save ck
echo start | diff - out
expect_text err 'checkpoint 1 at tick'
expect_text err 'froze 1 process'

expect_exit 2 "$PROGRAM" run missing
expect_text err 'no such file or folder'

expect_exit 0 "$PROGRAM" --help
expect_text out usage
