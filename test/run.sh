#!/bin/sh
# Runs the built program, $PROGRAM, on real files. It starts in an empty folder.
set -eu

# Repairing on demand ends with the same contents as a full recovery after each kill.
"$PROGRAM" replay lazy --kills 5 > lazy.out
"$PROGRAM" replay full --kills 5 --full > full.out
grep -q '^-- Kill 1\. .* with 2,000 pages behind\.$' lazy.out
grep -q '^-- Kill 1\. .* with 0 pages behind\.$' full.out
test "$(grep '^Fingerprint: ' lazy.out)" = "$(grep '^Fingerprint: ' full.out)"
grep -q '^Fingerprint: ' lazy.out

# No log is left once every page is repaired.
test "$(ls lazy | tr '\n' ' ')" = 'bookmark checkpoint pages '
