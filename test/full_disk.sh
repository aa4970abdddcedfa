#!/bin/sh
# Each command exits with 1, and says why, if its output goes to a full disk.
set -eu

"$PROGRAM" replay db --rooms 5 --earlier 100 --leave-killed > /dev/null
for command in 'show db 0' 'status db' 'recover db' 'replay other --rooms 5' 'create new 5' \
  'serve db' --help; do
  code=0
  echo status | "$PROGRAM" $command > /dev/full 2> error || code=$?
  echo "$command: $code"
  test "$code" = 1
  grep -q '^pagestore: ' error
done
