#!/bin/sh
# Tests the output and exit codes of the built program, $PROGRAM. It runs in an empty folder.
set -eu

# Runs a command, saves what it prints in the files out and err, and checks its exit code.
expect_exit() {
  expected_code=$1
  shift
  code=0
  "$@" > out 2> err || code=$?
  if [ "$code" != "$expected_code" ]; then
    echo "$*: expected exit code $expected_code, but got $code: $(cat err)"
    exit 1
  fi
}

expect_text() {
  grep -qF -- "$2" "$1" || { echo "expected '$2' in $1, but got: $(cat "$1")"; exit 1; }
}

example="$(dirname "$0")/../examples/hall.json"
expect_exit 0 "$PROGRAM" "$example" pictures
expect_text out '8.90 m wide and 2.97 m high (3:1)'
test "$(ls pictures | wc -l)" -eq 7

# A second run makes the very same files.
expect_exit 0 "$PROGRAM" "$example" again
diff -r pictures again

expect_exit 2 "$PROGRAM" missing pictures
expect_text err 'no such file or folder'

# A white photo that covers the picture gives the masks.
printf 'P3 1 1 1 1 1 1' > white.ppm
expect_exit 0 "$PROGRAM" --crop 100 "$example" show white.ppm
for name in left middle right; do cmp "show/$name/001.ppm" "pictures/$name-mask.ppm"; done

# The README's first show prints just what the README says.
top="$(dirname "$0")/.."
mkdir examples
cp "$top"/examples/* examples
expect_exit 0 "$PROGRAM" $(sed -n 's|^    tmp/main \(.*examples/sunset.ppm.*\)|\1|p' "$top/README.md")
sed -n '/^    Picture:/,/^    Photo 002:/s/^    //p' "$top/README.md" | diff - out
test -f tmp/show/preview-001.ppm

# A photo isn't overwritten under another name either.
ln -s show/right/001.ppm link.ppm
expect_exit 3 "$PROGRAM" "$example" show link.ppm
cmp link.ppm pictures/right-mask.ppm

# A pipe can't be read twice, so it's refused before anything is saved.
cat white.ppm | expect_exit 2 "$PROGRAM" "$example" piped /dev/stdin
expect_text err /dev/stdin
test ! -e piped

# A report that can't be printed is a failure too.
if [ -w /dev/full ]; then
  expect_exit 3 sh -c '"$0" "$1" pictures > /dev/full' "$PROGRAM" "$example"
fi

expect_exit 0 "$PROGRAM" --help
expect_text out usage
