# The scripts read this in. It doesn't begin with #!, so it isn't run as a test.

# Checks that the file `out` has a line that matches this pattern.
expect_line() {
  grep -qE -- "$1" out || { echo "expected a line like '$1', but got:"; head -60 out; exit 1; }
}
