# What run.sh and spread.sh share. It has no #! line, so it isn't run as a script of its own.

# Takes a time limit in seconds, an exit code and then arguments. Runs the built program, $PROGRAM,
# with those, and saves what it prints in the file out. If time runs out, the exit code is 124.
expect_exit() {
  seconds=$1
  expected_code=$2
  shift 2
  code=0
  timeout "$seconds" "$PROGRAM" "$@" > out || code=$?
  [ "$code" = "$expected_code" ] || { echo "$*: exit code $code, not $expected_code"; exit 1; }
}

expect_text() {
  grep -qF -- "$1" out || { echo "expected '$1', but got: $(cat out)"; exit 1; }
}

# Prints the record of one limb that's this many branches deep, from b1 up.
one_limb() {
  awk -v size="$1" 'BEGIN {
    print "season 1\nbranch b1 1"
    for (i = 2; i <= size; i++) print "branch b" i " 1 on b" (i - 1)
  }'
}
