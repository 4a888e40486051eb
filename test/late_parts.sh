#!/bin/sh
# Lists a full year's held-up orders when thousands of parts run short at its end. The program fails
# if that's slow.
set -e
folder=$(mktemp -d)
trap 'rm -r "$folder"' EXIT
stet build bench/late_parts.stet -o "$folder/late_parts"
"$folder/late_parts" > "$folder/found"
diff - "$folder/found" <<END
short on the last day: 634 orders, 7321 lacks
that day alone has the same orders: true
and P0 on the first day: 1606 orders, 8293 lacks
END
