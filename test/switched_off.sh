#!/bin/sh
# Runs the example at 16:9, where it can do without left, with nearly as many samples as are allowed.
set -eu

sed -e 's/"width": 1280, "height": 800/"width": 3840, "height": 2400/' \
  -e 's/"picture": {[^}]*}/"sample_spacing": 0.0017, "least_percent": 5/' \
  "$(dirname "$0")/../examples/hall.json" > hall.json

"$PROGRAM" hall.json pictures > report
grep -qxF '  left is switched off, since it would give under 5% of the light' report

# Each file has a header of 17 bytes, and nothing else but zeros.
for kind in grid mask; do
  test "$(wc -c < "pictures/left-$kind.ppm")" -eq $((17 + 3 * 3840 * 2400))
  test "$(tr -d '\0' < "pictures/left-$kind.ppm" | wc -c)" -eq 17
done

# A folder that's a link out of FOLDER can't be read, so it may hold an earlier show.
mkdir elsewhere linked
ln -s ../elsewhere linked/left
sed 's/"sample_spacing": 0.0017, //' hall.json > coarse.json
"$PROGRAM" coarse.json linked > report
grep -qF 'Warning: frames from an earlier show may need left,' report
