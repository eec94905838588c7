#!/bin/sh
# Runs a whole simulated session through the built program, and holds it to the sensor's truth.
set -e

"$PROGRAM" simulate --out frames --width 512 --height 384
"$PROGRAM" analyze frames > report

# Every channel of every setting has its true gain, within 1%.
awk '
  /^ISO [0-9]+,/ { iso = $2 + 0 }
  /^(R|Gr|Gb|B) / {
    truth = 0.0015 * iso * ($1 == "R" ? 1.05 : $1 == "B" ? 0.95 : 1)
    if ($2 > 0.99 * truth && $2 < 1.01 * truth) right++; else print "wrong at ISO " iso ": " $0
  }
  END { exit right != 32 }
' report

# The lamp flickers once in each of the eight sweeps.
test "$(grep -c 'mismatched lighting (1)' report)" = 8

cat > expected <<END
Recommendation
ISO 100: use low gain
ISO 200: stay in low gain
ISO 400: switch to high gain
ISO 800: stay in high gain
END
tail -n 5 report | cut -d , -f 1 | diff expected -
