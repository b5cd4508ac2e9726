#!/bin/sh
# Tries the built program's streams and exit codes.
set -eu

expect_exit() {
  expected=$1
  shift
  code=0
  "$@" 2> err || code=$?
  [ "$code" = "$expected" ] || { echo "$*: exit code $code, not $expected: $(cat err)" >&2; exit 1; }
}

cat > clock <<END
arbor third: wheel 56
arbor scape: pinion 7, wheel 30
mesh third.wheel scape.pinion
escape scape.wheel
drive third anticlockwise 1 turn per 8 minutes
END

expect_exit 0 "$PROGRAM" clock > out
echo 'Beats per hour: 3600' | diff - out
cat clock | "$PROGRAM" | diff - out

expect_exit 2 "$PROGRAM" missing
grep -q 'no such file' err

if [ -w /dev/full ]; then expect_exit 3 "$PROGRAM" clock > /dev/full; fi
