#!/bin/sh
# Cores pass their buffers on from pair to pair. So put settings of three sizes in one folder, and
# expect four cores to give each the figures that one core gives it alone.
set -e

mkdir together
for size in "100 30 20" "200 1002 102" "400 130 64"; do
  set -- $size
  "$PROGRAM" simulate --out "all$1" --width "$2" --height "$3"
  mkdir "alone$1"
  mv "all$1/iso$1-low-"* "alone$1"
  STET_CORES=1 "$PROGRAM" analyze "alone$1" --exposures > report
  sed '/^Recommendation/,$d' report >> expected
  mv "alone$1/"* together
done

test "$(grep -c ', low gain$' expected)" = 3
STET_CORES=4 "$PROGRAM" analyze together --exposures > report
sed '/^Recommendation/,$d' report | diff expected -
