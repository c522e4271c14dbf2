#!/bin/sh
# Tests the output and exit codes of the built program, $PROGRAM. It runs in an empty folder.
set -eu

cat > book.csv <<END
policy,premium_cents,effective,expiry
P,100,2026-01-30,2026-02-02
END

cat > expected <<END
policy,from,to,written_cents,earned_cents,earned_to_date_cents,unearned_cents
P,2026-01-01,2026-01-31,100,67,67,33
P,2026-02-01,2026-02-28,100,33,100,0
END

"$PROGRAM" policies book.csv --from 2026-01-01 --to 2026-02-28 --by month > out
diff expected out

# A named pipe is as good as a file.
mkfifo pipe
cat book.csv > pipe &
"$PROGRAM" policies pipe --from 2026-01-01 --to 2026-02-28 --by month | diff expected -

# A full disk isn't a success.
if [ -w /dev/full ]; then
  code=0
  "$PROGRAM" policies book.csv --from 2026-01-01 --to 2026-02-28 > /dev/full 2> err || code=$?
  [ "$code" = 3 ]
  grep -q 'the output is incomplete' err
fi

# Each size has a time per policy for both jobs and both methods.
"$PROGRAM" bench --up-to 10000 > out
[ "$(awk '($2 == "roll-up" || $2 == "close") && $3 > 0 && $4 > 0' out | wc -l)" -eq 4 ]
grep -q 'the same figures' out
