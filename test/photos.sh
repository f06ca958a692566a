#!/bin/sh
# Runs a photo of 24 megapixels, and then the largest that there can be, in the example hall.
set -eu

example="$(dirname "$0")/../examples/hall.json"

white_photo() {
  printf 'P6 %s %s 255\n' "$1" "$2"
  head -c $((3 * $1 * $2)) /dev/zero | tr '\0' '\377'
}

white_photo 6000 4000 > camera.ppm
white_photo 16384 16384 > largest.ppm
"$PROGRAM" --crop 100 "$example" show camera.ppm largest.ppm > report
rm camera.ppm largest.ppm
grep -qxF 'Photo 001:  8.90 m wide and 2.97 m high, 50% cut off, from camera.ppm' report
grep -qxF 'Photo 002:  8.90 m wide and 2.97 m high, 67% cut off, from largest.ppm' report

for name in left middle right; do
  cmp "show/$name/001.ppm" "show/$name-mask.ppm"
  cmp "show/$name/002.ppm" "show/$name-mask.ppm"
done
