#!/bin/sh
# Sends real signals to the built program, $PROGRAM. It runs in an empty folder.
set -eu
. "$(dirname "$0")/helpers.sh"

pid=
trap '[ -z "$pid" ] || kill -KILL "$pid"' EXIT

# Starts a command in the background, with no signal ignored. It prints to the files out and err.
start() {
  : > out
  : > err
  env --default-signal "$@" > out 2> err &
  pid=$!
  started=$*
}

# Waits for up to a minute for a command to succeed.
await() {
  tries=0
  until "$@"; do
    tries=$((tries + 1))
    [ "$tries" -lt 6000 ] || fail "it never came true that $*"
    sleep 0.01
  done
}

# Waits for the command that was started, and checks its exit code.
expect_end() {
  code=0
  wait "$pid" 2> /dev/null || code=$?
  pid=
  expect_code "$1" "$code" "$started"
}

# Sends a signal over and over, until the command has ended. Its parent hasn't reaped it by then, or
# has only just done so.
pester() {
  while kill -"$1" "$pid" 2> /dev/null && read -r _ _ state _ 2> /dev/null < "/proc/$pid/stat"; do
    [ "$state" != Z ] || break
  done
}

write_spin_job

for signal_and_code in TERM:143 INT:130 HUP:129; do
  signal=${signal_and_code%:*}
  start "$PROGRAM" run spin.job --save "$signal"
  await test -s out
  pester "$signal"
  expect_end 6
  "$PROGRAM" show "$signal" > /dev/null

  start "$PROGRAM" run spin.job
  await test -s out
  kill -"$signal" "$pid"
  expect_end "${signal_and_code#*:}"
done

# Under nohup, the job goes on to further checkpoints after a hangup.
start nohup "$PROGRAM" run spin.job --every 1s --save ck
await test -s out
kill -HUP "$pid"
await grep -q 'checkpoint 2' err
kill -TERM "$pid"
expect_end 6

# This job's image takes a while to save and to restore.
cat > wide.job <<'EOF'
fill: store r2, r2
add r2, r2, 4096
jlt r2, 0x10000000, fill
spin: jump spin
EOF

# Signals that come during a freeze change nothing. The old steps go just before the image is saved.
rm ck/checkpoint.img
start "$PROGRAM" run wide.job --freeze-after 200000 --save ck
await test ! -e ck/steps.txt -o -s err
pester INT
expect_end 0

# One that comes during a restoration lets it finish. The folder is made just before that.
start "$PROGRAM" restore ck --save moved
await test -d moved
kill -TERM "$pid"
expect_end 6
"$PROGRAM" show moved > /dev/null

# However often a job saves, its folder can be read, and a kill loses nothing that was reported.
cat > count.job <<'EOF'
again: add r1, r1, 1
print 1, "{r1}\n"
jump again
EOF
rm ck/checkpoint.img
start "$PROGRAM" run count.job --every 30 --save ck
await grep -q 'checkpoint 1 ' err
for _ in $(seq 100); do "$PROGRAM" show ck > /dev/null; done
mkdir second  # A second writer needs its own out and err.
(
  cd second
  expect_exit 3 "$PROGRAM" restore ../ck --save ../ck
  expect_text err 'is in use'
)
kill -KILL "$pid"
expect_end 137

reported=$(grep -c 'ptc: checkpoint [0-9]' err)
next=$("$PROGRAM" restore ck --freeze-after 3 --save ck 2> /dev/null)
[ "$next" -gt $((reported * 10)) ] || fail "the job went back to $next"
seq $((next - 1)) > expected
head -n $((next - 1)) out | cmp expected -
