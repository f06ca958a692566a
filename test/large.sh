#!/bin/sh
# Runs the example hall with three 4K projectors, and nearly as many samples as are allowed.
set -eu

sed -e 's/"pixels": {[^}]*}/"pixels": {"width": 3840, "height": 2160}/' \
  -e 's/"picture":/"sample_spacing": 0.0021, "picture":/' \
  "$(dirname "$0")/../examples/hall.json" > hall.json

"$PROGRAM" hall.json pictures > report
grep -qF '(3:1)' report

# Each file has a header of 17 bytes, and then 3 for each pixel.
for name in left middle right; do
  test "$(wc -c < "pictures/$name-grid.ppm")" -eq $((17 + 3 * 3840 * 2160))
  test "$(wc -c < "pictures/$name-mask.ppm")" -eq $((17 + 3 * 3840 * 2160))
done

# With a least_lux, the light is also added up at every sample of the wall.
sed 's/"picture":/"least_lux": 170, "picture":/' hall.json > brighter.json
"$PROGRAM" brighter.json pictures > report
awk '$1 == "Brightness:" { lux = $2 } END { exit !(lux >= 170) }' report
