# What the scripts here share. Each reads this in, and it isn't run by itself, since it has no #!.
# A command's output goes to the file out, and its messages to the file err.

fail() {
  echo "$1"
  [ ! -f err ] || cat err
  exit 1
}

# Runs a command, saves what it prints in out and err, and checks its exit code.
expect_exit() {
  expected_code=$1
  shift
  code=0
  "$@" > out 2> err || code=$?
  expect_code "$expected_code" "$code" "$*"
}

# Takes the exit code that was expected, the real one, and what it came from.
expect_code() {
  [ "$2" = "$1" ] || fail "$3: expected exit code $1, but got $2"
}

# Takes a file and a text that it has to hold.
expect_text() {
  grep -qF -- "$2" "$1" || fail "expected '$2' in $1, but got: $(cat "$1")"
}

# Writes spin.job, which prints a line and then runs forever with no system calls.
write_spin_job() {
  cat > spin.job <<'EOF'
print 1, "start\n"
spin: add r1, r1, 1
jump spin
EOF
}
