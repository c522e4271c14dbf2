#!/bin/sh
# Closes a book of two million policies with the built program, $PROGRAM, in an empty folder.
set -eu

"$PROGRAM" generate 2000000 > book.csv

# Runs a report on the book, or on standard input, for part of a year.
report() { "$PROGRAM" "$@" --from 2026-02-10 --to 2026-11-20; }

# Adds up a column. These totals are small enough for awk's floats to hold exactly.
total() { awk -F, -v column="$1" 'NR > 1 { sum += $column } END { printf "%.0f", sum }' "$2"; }

# The two methods print the same reports, and a pipe is as good as a file.
report portfolios book.csv > portfolios.csv
cat book.csv | report portfolios - --method day-by-day | cmp - portfolios.csv
report policies book.csv > policies.csv
report policies book.csv --method day-by-day | cmp - policies.csv
report policies - < book.csv | cmp - policies.csv

# A reader that stops early stops every core.
{ report policies book.csv 2> err || echo $? > code; } | head -n 100000 > /dev/null
[ "$(cat code)" = 3 ]

# Every policy is there, in order, and the policies add up to the portfolios.
[ "$(cut -d, -f1 book.csv | cksum)" = "$(cut -d, -f1 policies.csv | cksum)" ]
[ "$(total 5 policies.csv)" = "$(total 5 portfolios.csv)" ]

# Over all the dates there are, exactly the written premium is earned.
written=$(total 3 book.csv)
"$PROGRAM" portfolios book.csv --from 0000-01-01 --to 9999-12-31 --combined > months.csv
[ "$(total 5 months.csv)" = "$written" ]
[ "$(tail -n 1 months.csv)" = "all,9999-12-01,9999-12-31,$written,0,$written,0" ]

# The right control totals change nothing, and a book that has lost its last row gets no report.
totals="--expect-rows 2000000 --expect-cents $written"
head -n 2000000 book.csv > cut.csv
printf 'earn: rows: expected 2000000, found 1999999\nearn: premium_cents: expected %s, found %s\n' \
  "$written" "$(total 3 cut.csv)" > expected
for command in policies portfolios; do
  report $command book.csv $totals | cmp - $command.csv
  code=0
  report $command cut.csv $totals > out 2> err || code=$?
  [ "$code" = 1 ]
  [ ! -s out ]
  cmp err expected
done

# A tenth of the policies are cancelled: on the effective date, late in that month, or at expiry.
awk -F, 'NR == 1 { print $0 ",cancelled"; next }
  { late = substr($4, 1, 8) "28"; if (late < $4 || late > $5) late = $4
    print $0 "," (NR % 10 ? "" : NR % 50 == 0 ? $5 : NR % 50 == 10 ? $4 : late) }' \
  book.csv > cancelled.csv

# Both methods give the same roll-forward, and each row balances and opens as the last one closed.
for command in policies portfolios; do
  report $command cancelled.csv --roll-forward $totals > rolled_$command.csv
  report $command cancelled.csv --roll-forward --method day-by-day | cmp - rolled_$command.csv
  awk -F, 'NR > 1 && ($4 + $5 - $6 - $7 != $8 || ($1 == label && $4 != closing)) { exit 1 }
    { label = $1; closing = $8 }' rolled_$command.csv
done

for column in 5 6 7; do
  [ "$(total $column rolled_policies.csv)" = "$(total $column rolled_portfolios.csv)" ]
done

# In whole dollars, each row still adds up, and each figure is less than a dollar from its cents.
daily() { report portfolios cancelled.csv --by day "$@"; }
for form in "" --roll-forward; do
  daily $form > cents.csv
  daily $form --whole-dollars > dollars.csv
  paste -d, dollars.csv cents.csv | awk -F, 'NR == 1 { width = NF / 2; next }
    { for (at = 1; at <= 3; at++) if ($at != $(at + width)) exit 1
      for (at = 4; at <= width; at++) if ((100 * $at - $(at + width)) ^ 2 >= 100 ^ 2) exit 1 }
    width == 7 && $6 + $7 != $4 { exit 1 }
    width == 9 && ($4 + $5 - $6 - $7 != $8 || ($1 == label && $4 != closing)) { exit 1 }
    { label = $1; closing = $8 }'
done

# In the end, each cent has been either earned or returned, and what was earned is what's written.
ever() { "$PROGRAM" portfolios cancelled.csv --from 0000-01-01 --to 9999-12-31 --combined "$@"; }
ever --roll-forward > months.csv
returned=$(total 6 months.csv)
kept=$((written - returned))
[ "$returned" -gt 0 ]
[ "$(total 5 months.csv)" = "$written" ]
[ "$(total 7 months.csv)" = "$kept" ]
[ "$(ever | tail -n 1)" = "all,9999-12-01,9999-12-31,$kept,0,$kept,0" ]

# With this many rows for each policy, a batch holds only a few of them.
"$PROGRAM" generate 20 | "$PROGRAM" policies - --from 2000-01-01 --to 2199-12-31 --by day |
  cut -d, -f1 | uniq -c | awk 'NR > 1 && $1 == 73049 && $2 == "P" NR - 1' > complete
[ "$(wc -l < complete)" -eq 20 ]

# Prints each label in the order that it comes, with its number of rows and what they earn.
runs() {
  awk -F, 'NR > 2 && $1 != label { printf "%s %d %.0f\n", label, rows, sum; rows = sum = 0 }
    NR > 1 { label = $1; rows++; sum += $5 } END { printf "%s %d %.0f\n", label, rows, sum }'
}

# Several cores each have more rows than a page holds, and must still write in turn.
head -n 101 book.csv > few.csv
awk -F, 'NR > 1 { print $1, 7305, $3 }' few.csv > expected
"$PROGRAM" policies few.csv --from 2020-01-01 --to 2039-12-31 --by day | runs | cmp - expected

# With this many rows each, portfolios are formatted two at a time.
awk -F, 'NR > 1 { sum[$2] += $3 } END { for (name in sum) print name, 365243, sum[name] }' few.csv |
  sort > expected
"$PROGRAM" portfolios few.csv --from 2000-01-01 --to 2999-12-31 --by day | runs | cmp - expected

# With a line break in every id, many pieces are first cut inside a cell.
head -n 200001 book.csv > short.csv
sed 's/^P\([0-9]*\),/"P\
\1",/' short.csv > broken.csv
report portfolios short.csv > expected
report portfolios broken.csv | cmp - expected
head -n 200001 policies.csv > expected
report policies broken.csv | sed '/^"P$/ { N; s/["\n]//g; }' | cmp - expected

# A longer book is saved over the file once the report has begun. The pipe holds the report back
# until then. It fails, and has printed only rows of the old book.
"$PROGRAM" generate 2000100 --seed 2 > longer.csv
head -n 1000001 book.csv > live.csv
{ code=0; report policies live.csv 2> err || code=$?; echo $code > code; } |
  { read -r header; cat longer.csv 1<> live.csv; echo "$header"; cat; } > out
[ "$(cat code)" = 2 ]
grep -q 'changed' err
head -c "$(wc -c < out)" policies.csv | cmp - out

# The same goes for a book of the same size, whose modification time is then put back.
even_book() {
  echo policy,premium_cents,effective,expiry
  yes "P,$1,2026-01-01,2027-01-01" | head -n 500000
}

even_book 10000 > live.csv
even_book 20000 > other.csv
touch -r other.csv live.csv
report policies live.csv > expected
{ export STET_CORES=4; code=0; report policies live.csv 2> err || code=$?; echo $code > code; } | {
  read -r header
  sleep 1  # By now every core is waiting for the pipe, so none sees the time before it's put back.
  cat other.csv 1<> live.csv
  touch -r other.csv live.csv
  echo "$header"
  cat
} > out
[ "$(cat code)" = 2 ]
grep -q 'changed' err
head -c "$(wc -c < out)" expected | cmp - out

# Both reports refuse bad.csv with these words, from a file and from a pipe.
refuses() {
  for command in policies portfolios; do
    for book in bad.csv -; do
      code=0
      cat bad.csv | report $command $book > out 2> err || code=$?
      [ "$code" = 1 ]
      [ ! -s out ]
      grep -q "$1" err
    done
  done
}

# The book loses all of its line feeds, or all but the header's, or has a block zeroed.
tr -d '\n' < book.csv > bad.csv
refuses 'line 1: the header has more than 16,384 columns'
{ head -n 1 book.csv; tail -n +2 book.csv | tr -d '\n'; } > bad.csv
refuses 'line 2: a row has a different number of cells'
cp book.csv bad.csv
dd if=/dev/zero of=bad.csv bs=4096 seek=10000 count=1 conv=notrunc 2> /dev/null
refuses "line $(($(head -c 40960000 book.csv | wc -l) + 1)): the row has a zero byte"

# A bad row at the very end is found before anything is printed.
echo 'X,auto,-1,2026-01-01,2027-01-01' >> book.csv
code=0
report policies book.csv > out 2> err || code=$?
[ "$code" = 1 ]
[ ! -s out ]
grep -q 'line 2000002: premium_cents' err
