#!/bin/sh
# Adds the package to new programs, as README.md says, and releases each of them. A release proves
# the package's claims again in its own way, so it can fail even though `stet prove` passes here.
# This takes minutes. Run it from the project's top, after any change to a claim or a proof.
package=$PWD
folder=$(mktemp -d)
trap 'rm -r "$folder"' EXIT
status=0

# Releases the program whose source is on standard input.
release() (
  echo "$1"
  stet new "$folder/$1" tool empty > /dev/null && cd "$folder/$1" && cat > src/main.stet || return
  { stet add "$package" plant/demand && stet release; } > log 2>&1 || { cat log; return 1; }
)

# What an example should print is in its comments.
for number in 1 2; do
  awk -v n=$number '/^```/ { on = /^```stet/ && ++seen == n; next } on' README.md \
    | release "example$number" || status=1
done

"$folder/example1/out/main" > "$folder/printed"
diff - "$folder/printed" <<END || status=1
8 BOLT
2 SEAT-SPORT
no seats for car-2
END
"$folder/example2/out/main" > "$folder/printed"
diff - "$folder/printed" <<END || status=1
HITCH is short from day 2, by at most 1
car-2 waits until day 7
0 parts are short
END

sed 's|^import demand|import plant/demand|' slow/every_call.stet > "$folder/all.stet"
release all < "$folder/all.stet" && "$folder/all/out/main" > /dev/null || status=1

# Which claims a release proves depends on the calls that the program makes, so try each alone too.
for call in $(sed -En 's/^pub fn Plant\.([a-z_]+)\((edit )?self.*/\1/p' ./*.stet); do
  if ! grep -q "plant\.$call(" slow/every_call.stet; then
    echo "slow/every_call.stet doesn't call $call"
    status=1
  fi

  awk -v call="plant.$call(" '!/plant\./ || index($0, call)' "$folder/all.stet" \
    | release "$call" || status=1
done

exit $status
