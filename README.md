# Daily Earning Kernel

An insurer earns a policy's premium one day at a time over its term, and at each month's end it has
to say how much has been earned and how much is still unearned. `earn` is a command that works this
out, to the cent, for a book of millions of policies. It reads the book as CSV, and prints a report
on each policy or each portfolio, for any range of dates.

Each premium is split across its days by largest-remainder rounding, so that the days add up to
exactly the premium. The spare cents go to the earliest days: 100 cents over three is 34, 33 and 33.

## Running a month-end close

Run these commands from the project's top folder. First build the program.

```console
$ stet build -o tmp/earn
```

A close starts from a book, which has a row for each policy. Yours will come from the system that
keeps your policies. This one has two.

```console
$ printf '%s\n' policy,portfolio,premium_cents,effective,expiry \
    H-1,home,120000,2026-01-01,2027-01-01 \
    A-2,auto,100,2026-01-30,2026-02-02 > tmp/small.csv
```

Ask that system how many rows it exported and what their premiums add up to, and pass these *control
totals* to each report. **Without them, a book that's cut short can pass for a whole one.** To close
January, first get each portfolio's figures.

```console
$ totals='--expect-rows 2 --expect-cents 120100'
$ tmp/earn portfolios tmp/small.csv --from 2026-01-01 --to 2026-01-31 $totals
portfolio,from,to,written_cents,earned_cents,earned_to_date_cents,unearned_cents
auto,2026-01-01,2026-01-31,100,67,67,33
home,2026-01-01,2026-01-31,120000,10199,10199,109801
```

`earned_cents` is what was earned on the days `from` through `to`. The last two columns are as of the
end of `to`, and add up to `written_cents`. Next, see how the unearned reserve moved in the month.

```console
$ tmp/earn portfolios tmp/small.csv --from 2026-01-01 --to 2026-01-31 $totals --roll-forward
portfolio,from,to,opening_cents,new_cents,returned_cents,earned_cents,closing_cents,advance_cents
auto,2026-01-01,2026-01-31,0,100,0,67,33,0
home,2026-01-01,2026-01-31,0,120000,0,10199,109801,0
```

Last, save the figures of each policy, which come in the book's order. Always check the exit code,
because **what was printed is a report only if the code is 0.**

```console
$ tmp/earn policies tmp/small.csv --from 2026-01-01 --to 2026-01-31 $totals > tmp/january.csv
$ echo $?
0
$ cat tmp/january.csv
policy,from,to,written_cents,earned_cents,earned_to_date_cents,unearned_cents
H-1,2026-01-01,2026-01-31,120000,10199,10199,109801
A-2,2026-01-01,2026-01-31,100,67,67,33
```

## Books

A book is a CSV file in UTF-8. To read it from standard input, give `-` as its name. Its first row is
a header that names these columns, in any order. A name may have capitals, and spaces before or
after it, and any other columns are ignored.

| Column | What it holds |
|-|-|
| `policy` | This is the policy's id. |
| `premium_cents` | This is the written premium, as a whole number of cents from 0 to 2^63 - 1. |
| `effective` | This is the first day that earns, written as YYYY-MM-DD. |
| `expiry` | This is a later date, which doesn't earn. So 2026-01-01 to 2027-01-01 is 365 days. |
| `portfolio` | This column is optional. Without it, every policy is in the portfolio `all`. |
| `cancelled` or `canceled` | This column is optional too. Its cell is empty, or has a date from the effective date through the expiry date. |

## Reports

`policies` prints a row for each policy and period, and `portfolios` prints one for each portfolio and
period, even if nothing was earned in it. Both need `--from` and `--to`, and take these options.

| Option | What it does |
|-|-|
| `--by day`, `month` or `range` | It sets the period of a row. `portfolios` defaults to `month`, and `policies` to the whole `range`. |
| `--method running-total` or `day-by-day` | It chooses the fast method, which is the default, or the naive walk. Both give the same figures. |
| `--roll-forward` | It shows how the unearned reserve moved, in place of the usual four figures. |
| `--combined` | It treats the whole book as one portfolio. Only `portfolios` has it. |
| `--whole-dollars` | It prints the figures in whole dollars. Only `portfolios` has it. |
| `--expect-rows N` | It gives the number of policy rows. The header and blank lines don't count, and a row with a quoted line break counts once. |
| `--expect-cents N` | It gives the sum of `premium_cents` over all rows, before returns, and whatever the report's dates are. |

NOTES.md has the finer rules that an accountant may want, such as how portfolios are sorted.

### Cancellations and the roll-forward

A policy's cancellation date is the first day that doesn't earn, and the earlier days earn what they
would have anyway. The rest is the return premium, which is returned on that date. So 100 cents over
three days, cancelled on the third, earns 34 and 33, and returns 33. From then on, `written_cents` is
the premium less the return premium, and nothing is unearned.

```console
$ printf '%s\n' policy,portfolio,premium_cents,effective,expiry,cancelled \
    H-1,home,120000,2026-01-01,2027-01-01,2026-02-15 \
    H-3,home,73000,2026-03-01,2027-03-01, > tmp/cancelled.csv
$ tmp/earn portfolios tmp/cancelled.csv --from 2026-01-01 --to 2026-03-31 --roll-forward
portfolio,from,to,opening_cents,new_cents,returned_cents,earned_cents,closing_cents,advance_cents
home,2026-01-01,2026-01-31,0,120000,0,10199,109801,73000
home,2026-02-01,2026-02-28,109801,0,105195,4606,0,73000
home,2026-03-01,2026-03-31,0,73000,0,6200,66800,0
```

| Figure | What it is |
|-|-|
| `opening_cents` | This is the reserve at the end of the day before `from`. |
| `new_cents` | This is the full premium of the policies whose effective date is in the period. |
| `returned_cents` | This is the return premium of those whose cancellation date is in the period. |
| `earned_cents` | This is the same as in the usual report. |
| `closing_cents` | This is the reserve at the end of `to`, which is the unearned premium of the policies that have started. |
| `advance_cents` | This is the full premium of those that start after `to`. With `closing_cents`, it makes up `unearned_cents`. |

### Whole dollars

With `--whole-dollars`, `portfolios` rounds each figure to the nearest dollar, with 50 cents going up,
and its headings end in `_dollars`. Premium is still earned and added up in cents, so three 40-cent
policies have written `1`. The book and `--expect-cents` stay in cents.

```console
$ tmp/earn portfolios tmp/small.csv --from 2026-01-01 --to 2026-02-28 --whole-dollars
portfolio,from,to,written_dollars,earned_dollars,earned_to_date_dollars,unearned_dollars
auto,2026-01-01,2026-01-31,1,1,1,0
auto,2026-02-01,2026-02-28,1,0,1,0
home,2026-01-01,2026-01-31,1200,102,102,1098
home,2026-02-01,2026-02-28,1200,92,194,1006
```

**Each row still adds up, so a figure isn't always its nearest dollar.** Where the nearest dollars
wouldn't add up, which is about one row in three, a figure or two go to the dollar on their other
side. So $1.00 written, with 50 cents earned and 50 unearned, is `1` written, `1` earned and `0`
unearned. The figure that gives way is unearned. In a roll-forward it's returned, then new, and last
earned, while opening, closing and advance never do. No figure is a dollar or more from its cents.

## Refusals and exit codes

| Code | What it means |
|-|-|
| 0 | The report is complete. |
| 1 | The book was refused, and no report was printed. |
| 2 | The command line is wrong, or the book's file can't be read or changed while it was being read. `policies` may have printed some rows by then. |
| 3 | Some of the output was lost, as it is when a disk is full. |
| Any other | Whatever was printed is no report. For example, the code is 102 when file descriptors run out. |

For every command, it's wrong to give an option that takes a value more than once. A flag, such as
`--combined`, may be repeated.

One fault refuses the whole book, and a message on standard error says what it is. A book is refused
in each of these cases.
- It isn't UTF-8 or isn't valid CSV, or a row has more or fewer cells than the header.
- It has a zero byte, as a broken copy leaves, even in quotes or in a column that's ignored.
- Its header lacks a column that's needed, has one of the six twice, or has over 16,384 columns.
- It has no cancellation column, but a heading contains `cancel`, with any capitals. So `cancel_date`
  is refused, while `cancel_reason` beside `cancelled` is ignored.
- A row's premium or dates aren't what the table under "Books" says they must be.
- It has no policy rows, since a book that has lost its line feeds looks just like that. With
  `--expect-rows`, the totals decide, so `--expect-rows 0` gives an empty book's report.
- It differs from a control total, as it does here.

```console
$ tmp/earn policies tmp/small.csv --from 2026-01-01 --to 2026-01-31 --expect-rows 3 --expect-cents 240100
earn: rows: expected 3, found 2
earn: premium_cents: expected 240100, found 120100
```

## Limits

**Some damage to a book can't be seen.**
- A book has no end mark, so one that's half written or cut short can pass for a whole one. Control
  totals catch lost rows and lost cents, but even both together can miss a cut in the last row's last
  cell, which can drop a cancellation date or shorten a name.
- Two stray quotes can swallow the rows between them, since CSV takes all of that for one cell.
  `--expect-rows` catches this.
- Cancellations under a heading without `cancel` in it, such as `terminated`, go unnoticed, and those
  policies go on earning.

**Let a book's writer finish before you report on it.** A report is of the file as it stood at one
moment, or else it exits with 2, whatever the file's size and time say. But that has these gaps.
- A change is found by reading the file twice and comparing 64-bit checksums, which stop accidents
  but not forgeries.
- A change that's undone during the run may not be seen, and nor may an overwrite that stays paused
  throughout it.
- A pipe can only be read once, so a change behind it isn't seen. The same goes for a file on standard
  input that has been partly read already, or is open for writing too.

**Reports don't always agree with each other.**
- A cancellation that's dated in a closed month restates that month, and the later ones. A book says
  when a cancellation took effect, and not when it was entered. So if H-1's is entered in March, a new
  report has it in February, and March no longer opens with the closing reserve that was posted.
- In whole dollars, sums across rows or reports can be out by the rounding. The months' earned needn't
  add up to earned to date, nor the portfolios to `--combined`. A roll-forward's earned can be a dollar
  from the other report's, and so can its closing plus advance from unearned.

**Some books take much more memory than the usual 10 MB or so.**
- A book that comes through a pipe is held in memory.
- `portfolios --method day-by-day` keeps every policy. With thousands of portfolios or centuries of
  dates, the fast method also keeps the policies of the smaller portfolios.
- A good book with many line breaks in its cells can take far more memory than a plain one. One of
  197 MB took 95 MB.
- A bad book with a stray quote, or with no line feeds, can take about its own size in memory to
  refuse, from a file or a pipe. A message that quotes a heading takes about three times that heading
  more.

## Speed

To try a large book, have `generate` make one up. The same `--seed` always gives the same book.

```console
$ tmp/earn generate 1000000 > tmp/book.csv
$ tmp/earn portfolios tmp/book.csv --from 2026-01-01 --to 2026-12-31 > tmp/year.csv
$ tmp/earn bench > tmp/times.txt
```

`bench` shows whether a close fits its window. It times both methods on books of 1,000 policies,
10,000 and so on, up to a million or `--up-to N`. It prints the time per policy and per book, for the
monthly roll-up alone on one core, and for a whole close, from CSV to both reports, on all cores. These
times are from a four-core machine.

| Ten million policies | Running total | Day by day |
|-|-:|-:|
| Roll-up | 15 ns a policy, 0.15 s | 550 ns a policy, 5.5 s |
| Close | 19 ns a policy, 0.19 s | 510 ns a policy, 5.1 s |

The next ones are from a busy four-core machine that read a cached file of 40 million policies
(1.8 GB) in 5 to 300 portfolios, and wrote to a file.

| Report | Time | Memory |
|-|-:|-:|
| `portfolios`, by month for a year | 0.6 to 0.7 s, a quarter of it in reading the file again | 6 to 10 MB |
| `policies`, for a month | 1.5 to 1.9 s, with 2.1 GB to write | 8 MB |

With `--roll-forward`, or a tenth of the policies cancelled, or both, these take up to a little over
twice as long, in about the same memory. `portfolios --by day` can then take nearly three times as
long, and four times the memory, which is 360 MB for a year of 5,000 large portfolios.
`--whole-dollars` adds next to nothing, or up to a fifth for a roll-forward of millions of rows. Rows
with quotes or blank lines among them are read several times as slowly as plain ones.

A file is read a piece at a time on all cores. `portfolios` adds each policy to its portfolio's
running totals and drops it, and then reads the file again to see that it hasn't changed. `policies`
reads the file first to check it and then to print it, and with control totals once more in between.

## What's proved, and what's only tested

Stet's compiler proves claims about a program, so that they hold for every input and not just for
those that a test tried. These are proved for every premium, term, cancellation and as-of date.
- A policy's daily amounts and its return premium add up to exactly its premium.
- Until it's cancelled, each day's amount is less than a cent from its exact share, and the spare
  cents go to the earliest days. None is negative, and nothing is earned outside the term.
- From its cancellation date on, a policy earns nothing, has nothing unearned or in the reserve, and
  its written premium is what it has earned.
- Cancelling a policy changes no figure in cents, in either report, of a period that ends before
  that date.
- Running totals give exactly what the day-by-day walk does, for one policy or a list of them.
- The periods are in order, and cover the range with no gap or overlap. Within it, a new one starts
  on each day, on the first of each month, or never, as the step says.

A report is made in stages, a batch of rows at a time. Each stage is proved by itself.
- **Reading.** Once it's split into cells, a header is refused just when it has too many columns, a
  needed one is missing, one of the six comes twice, or a heading contains `cancel` and there's no
  cancellation column. A row is taken only if it's valid, and with the premium and dates that its
  cells say. No piece of the book's rows passes with a zero byte in it. No row of a batch is skipped
  by the fast reader, which takes rows without quotes. Any other row, once it's split into cells, is
  refused for those cells only if they're bad.
- **Control totals.** A batch adds just its rows to the count, and just its premiums to their sum,
  if that's being kept. The totals pass just when they equal each one that was given. Without
  `--expect-rows`, they also need at least one row.
- **Grouping.** Each row of a batch goes into its own portfolio just once, and joining the cores'
  results loses and repeats none. The portfolios are in order, and no name comes twice.
- **Cents.** By either method, a portfolio's figures are the sums of its policies' own. Earned to
  date plus unearned is the written premium. In a roll-forward, each figure is what the table above
  says. Opening plus new, less returned and earned, is closing, which is the next period's opening,
  and closing plus advance is unearned. No figure in either report is negative.
- **Whole dollars.** Each figure is less than a dollar from the same figure in cents, and none is
  negative. Earned to date plus unearned is still written, and a roll-forward still adds up and opens
  as it last closed. If a row's nearest dollars add up, those are its figures. Otherwise only unearned,
  or a roll-forward's new, returned and earned, can differ from them.
- **Printing.** The lines that are made for a portfolio, or for a batch of policies, have exactly
  those figures, each in its column and beside its period's dates.

These are proved too.
- No figure overflows, however large the premiums are.
- Nothing is printed until the check of the book's rows has ended, and the control totals have passed.
- Every read of a file of over 64 KB fails if the file's size or modification time has changed.
  `portfolios` prints nothing until its second pass over such a file has succeeded.

**Where the proofs stop.** What joins the stages is only tested, mostly against a plain reader and a
model of the reports on generated books. So it's tested, and not proved, that a finished report has
every policy of the book just once. In full, it's only tested that:
- Sharing a book among the cores, and collecting their results, checks each row and counts it just
  once in the figures and in the control totals.
- A bad row or a failed read, on any core, fails the whole report, and the right bad row is reported.
- Reading a file again, and comparing, finds any overwrite that would mix two versions.
- A zero byte in the header is refused, and only a row that has one is said to.
- Refusing a book takes about its own size in memory, at most.
- A column's name may have any capitals and spaces around it, and may be `canceled`.
- The header and rows with quotes are split into the right cells, and each row gets its own id or
  portfolio name, or `all`.
- The right figures of a roll-forward give way in dollars, and no more of them than it takes.
- The headings are written, and then every line once and in order.
- Each option takes effect, a repeated one is refused, the exit codes are right, and `generate` and
  `bench` work.
- The fast reader takes ordinary rows, where a slip would only cost speed.

**Checked as it runs.** A slip that read or wrote outside a buffer would stop the program. So would
running totals that were kept for other periods, or without the new premium that a roll-forward
needs, and so would `--expect-cents` with no sum to compare it with. Each run of `bench` checks that
the two methods agree on every policy that it times, and that their reports have the same checksum.

## Working on the code

`stet prove` proves the claims, and `stet test --scripts` runs the tests. A report passes through these
modules in src/, in this order.

| Job | Modules |
|-|-|
| Reading the command line | main |
| Sharing a book among the cores | book, with source, headers, pieces, survey and control |
| Turning lines into batches of policies | scan and numerals for plain rows, and splitter and rows for the others |
| Grouping policies into portfolios | ledger, with names, tally and portfolio |
| Working out the figures | statement, reserve and dollars, with policy, running, walk and movements |
| Printing them | report, with sheet, digits, page and turns |

model.stet, rounding.stet and layout.stet say what the answers should be, and only claims use them.
Keep them apart from the code that they check, however alike the two look. The same goes for the walk,
the plain reader in plain.tests, and the model of the reports in end_to_end/model.tests.
