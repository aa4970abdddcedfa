#!/bin/sh
# Replays a large district, whose log takes several segments. The replay checks every page itself.
set -eu

"$PROGRAM" replay db --rooms 20000 --earlier 500000 --requests 5000 --kills 20 --gap 1ms > out
grep -q '^-- Kill 1\. .* with 20,000 pages behind\.$' out
grep -q '^Every room holds just the answers that were acknowledged\.$' out
test "$(grep -c ' room [0-9]' out)" = 5000
