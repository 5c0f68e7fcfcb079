#!/bin/sh
# Exports to a real disk with the built program, $PROGRAM. It runs in an empty folder.
set -eu
. "$(dirname "$0")/helpers.sh"

# The largest file that can be exported, and one that's a byte longer.
cat > edge.job <<'EOF'
open r1, "largest", write
print r1, "first"
seek r1, 0x100000000 - 4
print r1, "last"
open r1, "over", write
seek r1, 0x100000000
print r1, "x"
EOF
expect_exit 3 "$PROGRAM" run edge.job --export edge
[ "$(ls -A edge)" = largest ] || fail "the wrong files were exported"
printf '%s\n' "ptc: couldn't export \"over\": it's over 4 GiB" 'ptc: exported 1 file' | cmp - err
{ printf first; head -c $((4294967296 - 9)) /dev/zero; printf last; } | cmp - edge/largest

# A million lines, with a freeze in the middle of them.
cat > lines.job <<'EOF'
open r1, "lines", write
again: add r2, r2, 1
print r1, "{r2}\n"
jlt r2, 1000000, again
EOF
expect_exit 0 "$PROGRAM" run lines.job --freeze-after 1500000 --save lines --export lines
expect_exit 0 "$PROGRAM" restore lines --export lines
seq 1000000 | cmp - lines/lines

# Output that a checkpoint won't print again isn't replaced.
echo earlier > lines/lines
expect_exit 3 sh -c '"$PROGRAM" restore lines --export lines >> lines/lines'
[ "$(cat lines/lines)" = earlier ] || fail "the output was replaced"

# More files than can be open at once, counted in plain digits.
cat > many.job <<'EOF'
again: add r2, r2, 1
open r1, "f{r2}", write
print r1, "{r2}\n"
close r1
jlt r2, 1100, again
EOF
(ulimit -n 256 && expect_exit 0 "$PROGRAM" run many.job --export many)
echo 'ptc: exported 1100 files' | cmp - err
seq 1100 > expected
cat many/* | sort -n | cmp expected -

# Links are replaced without a word. Only the built program complains if it follows one out.
cat > res.job <<'EOF'
open r1, "res", write
print r1, "data"
timer 0, 1000, 0
await r0, 0
EOF
expect_quiet_export() {
  expect_exit 0 "$PROGRAM" restore ck --export "$1"
  [ "$(cat err)" = 'ptc: exported 1 file' ] || fail "the export said too much"
  [ ! -L "$1/res" ] && [ "$(cat "$1/res")" = data ] || fail "the file wasn't exported"
  cmp outside ck/checkpoint.img
}

expect_exit 0 "$PROGRAM" run res.job --freeze-after 100 --save ck
cp ck/checkpoint.img outside
for target in ../outside "$PWD/outside" ../missing .. checkpoint.img res; do
  ln -sf "$target" ck/res
  expect_quiet_export ck
done

# A development build remarks on a hard link, so this needs `stet test --thorough --scripts`.
ln -f ck/checkpoint.img ck/res
expect_quiet_export ck

# The same goes if it's checkpoint.img that leads out, whether the file is new or not.
mkdir other
ln -s ../ck/checkpoint.img other/checkpoint.img
expect_quiet_export other
expect_quiet_export other
