# For the other scripts. It has no #! line, so it isn't run as a test.

# Runs a short contest with the other arguments, and fails unless it has this exit code.
exits_with() {
  expected=$1
  shift
  status=0
  "$PROGRAM" --length 20 "$@" || status=$?
  test "$status" -eq "$expected"
}
