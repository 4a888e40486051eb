#!/bin/sh
# Runs the benchmark at its full size, which fails if it disagrees with the plain version. Unlike
# the tests, this uses vector instructions and threads. The evaluations and the checksum are those
# that the package gave before it was tuned.
set -e
folder=$(mktemp -d)
trap 'rm -r "$folder"' EXIT
cat > "$folder/expected" <<END
1792411 evaluations for 250000 cars in 2000 families
32 parts are short, and hold up 50264 orders
agrees with the plain version (checksum d6f2639fccafab10)
END
for flag in "" --no-avx512; do
  stet build bench/main.stet $flag -o "$folder/bench"
  "$folder/bench" > "$folder/found"
  diff "$folder/expected" "$folder/found"
done
