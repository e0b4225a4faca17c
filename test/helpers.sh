# What the scripts in this folder share. It has no #! line, so it isn't run as a test.

# A caller may redirect or close both outputs, so a failure is reported on this descriptor.
exec 9>&2

# Runs the built program with the arguments after the first, which is the exit code to expect.
expect_exit() {
  expected_code=$1
  shift
  code=0
  "$PROGRAM" "$@" || code=$?
  if [ "$code" != "$expected_code" ]; then
    echo "reach $*: expected exit code $expected_code, but got $code" >&9
    if [ -f err ]; then cat err >&9; fi
    exit 1
  fi
}
