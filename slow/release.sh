#!/bin/sh
# Adds the package to new programs, as README.md says, and releases each of them. A release proves
# the package's claims again in its own way, so it can fail even though `stet prove` passes here.
# This takes minutes. Run it from the project's top, after any change to a claim or a proof.
package=$PWD
folder=$(mktemp -d)
trap 'rm -r "$folder"' EXIT
status=0

# Releases the program whose source is on standard input, and runs it.
release() {
  echo "$1"
  stet new "$folder/$1" tool empty > /dev/null && cd "$folder/$1" && cat > src/main.stet || return
  if ! { stet add "$package" plant/demand && stet release; } > log 2>&1; then
    cat log
    return 1
  fi

  out/main > printed
}

# What an example should print is in its comments.
for number in 1 2; do
  awk -v n=$number '/^```/ { on = /^```stet/ && ++seen == n; next } on' README.md \
    | release "example$number" || status=1
done

diff - "$folder/example1/printed" <<END || status=1
8 BOLT
2 SEAT-SPORT
no seats for car-2
END
diff - "$folder/example2/printed" <<END || status=1
HITCH is short from day 2, by at most 1
car-2 waits until day 7
0 parts are short
END

exit $status
