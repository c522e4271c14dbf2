# Daily Earning Kernel

`earn` earns insurance premium day by day, in whole cents, for books of millions of policies. It
reports earned and unearned amounts over any range of as-of dates, per policy or rolled up by month,
and rolls the unearned reserve forward.
Largest-remainder rounding splits each premium across its days: 100 cents over three is 34, 33, 33.

    stet build -o tmp/earn

    tmp/earn generate 1000000 > tmp/book.csv
    tmp/earn policies tmp/book.csv --from 2026-12-01 --to 2026-12-31 > tmp/december.csv
    tmp/earn portfolios tmp/book.csv --from 2026-01-01 --to 2026-12-31
    tmp/earn bench

## Books and reports

A book is a CSV file, or `-` for standard input. Its columns may be in any order, and others are
ignored, up to 16,384 columns in all. A column's name may have capitals, and spaces before or after
it. Without a `portfolio` column, every policy is in the portfolio `all`. A policy earns from its
effective date through the day before its expiry date.

    $ cat tmp/small.csv
    policy,portfolio,premium_cents,effective,expiry
    H-1,home,120000,2026-01-01,2027-01-01
    A-2,auto,100,2026-01-30,2026-02-02
    $ tmp/earn portfolios tmp/small.csv --from 2026-01-01 --to 2026-02-28
    portfolio,from,to,written_cents,earned_cents,earned_to_date_cents,unearned_cents
    auto,2026-01-01,2026-01-31,100,67,67,33
    auto,2026-02-01,2026-02-28,100,33,100,0
    home,2026-01-01,2026-01-31,120000,10199,10199,109801
    home,2026-02-01,2026-02-28,120000,9212,19411,100589

`earned_cents` is what was earned on the days `from` through `to`. The last two columns are as of the
end of `to`, and add up to `written_cents`. `policies` prints the same columns for each policy, in
the book's order.

| Option | Meaning |
|-|-|
| `--by day`, `month` or `range` | The period of a row. `portfolios` defaults to `month`, and `policies` to the whole `range` |
| `--method running-total` or `day-by-day` | The fast method, which is the default, or the naive walk |
| `--combined` | For `portfolios`: treat the whole book as one portfolio |
| `--roll-forward` | Show how the unearned reserve moved, in place of the four figures above |
| `--whole-dollars` | For `portfolios`: print the figures in whole dollars |
| `--expect-rows N` | The number of policy rows. The header and blank lines don't count, and a row with a quoted line break counts once |
| `--expect-cents N` | The sum of `premium_cents` over all rows, before returns, and whatever the report's dates |

The last two are control totals, from the system that exported the book. **Without them, a book
that's cut short can pass for a whole one.** If one differs, there's no report:

    $ tmp/earn policies tmp/small.csv --from 2026-01-01 --to 2026-01-31 --expect-rows 3 --expect-cents 240100
    earn: rows: expected 3, found 2
    earn: premium_cents: expected 240100, found 120100

A zero byte, as a broken copy leaves, makes its row or the header bad, even in quotes or in a column
that's ignored.

A book with no policy rows is a bad book, since one that has lost its line feeds looks just like it.
With `--expect-rows`, the totals decide, so `--expect-rows 0` gives an empty book's report.

For every command, giving an option that takes a value more than once is a wrong command line.
The exit code is 1 for a bad book or a control total that differs, 2 for a wrong command line or a
file that can't be read or changes meanwhile, and 3 if output was lost. NOTES.md has the other rules
that an accountant should know, such as which days get the spare cents.

## Cancellations and the roll-forward

A book may have a column `cancelled`, or `canceled`. Its cell is empty, or has a date from the
effective date through the expiry date. That's the first day that doesn't earn, and the earlier days
earn what they would have anyway. The rest is the return premium, which is returned on that date: 100
cents over three days, cancelled on the third, earns 34 and 33, and returns 33. From then on,
`written_cents` is the premium less the return premium, and nothing is unearned.

    $ cat tmp/cancelled.csv
    policy,portfolio,premium_cents,effective,expiry,cancelled
    H-1,home,120000,2026-01-01,2027-01-01,2026-02-15
    H-3,home,73000,2026-03-01,2027-03-01,
    $ tmp/earn portfolios tmp/cancelled.csv --from 2026-01-01 --to 2026-03-31 --roll-forward
    portfolio,from,to,opening_cents,new_cents,returned_cents,earned_cents,closing_cents,advance_cents
    home,2026-01-01,2026-01-31,0,120000,0,10199,109801,73000
    home,2026-02-01,2026-02-28,109801,0,105195,4606,0,73000
    home,2026-03-01,2026-03-31,0,73000,0,6200,66800,0

| Figure | Meaning |
|-|-|
| `opening_cents` | The reserve at the end of the day before `from` |
| `new_cents` | The full premium of the policies whose effective date is in the period |
| `returned_cents` | The return premium of those whose cancellation date is in the period |
| `earned_cents` | The same as without the option |
| `closing_cents` | The reserve at the end of `to`: the unearned premium of the policies that have started |
| `advance_cents` | The full premium of those that start after `to`. With `closing_cents`, it makes up `unearned_cents` |

With no `cancelled` column, a heading that contains `cancel`, with any capitals, makes a bad book. So
`cancel_date` is refused, while `cancel_reason` beside `cancelled` is ignored. **Cancellations under
any other name, such as `terminated`, go unnoticed,** and those policies go on earning.

**A cancellation that's dated in a closed month restates that month,** and the later ones. A book says
when a cancellation took effect, and not when it was entered. So if H-1's is entered in March, a new
report has it in February, and March no longer opens with the closing reserve that was posted.

## Whole dollars

With `--whole-dollars`, `portfolios` rounds each figure to the nearest dollar, with 50 cents going up,
and its headings end in `_dollars`. Premium is still earned and added up in cents, so three 40-cent
policies have written `1`. The book and `--expect-cents` stay in cents, and so does `policies`.

    $ tmp/earn portfolios tmp/small.csv --from 2026-01-01 --to 2026-02-28 --whole-dollars
    portfolio,from,to,written_dollars,earned_dollars,earned_to_date_dollars,unearned_dollars
    auto,2026-01-01,2026-01-31,1,1,1,0
    auto,2026-02-01,2026-02-28,1,0,1,0
    home,2026-01-01,2026-01-31,1200,102,102,1098
    home,2026-02-01,2026-02-28,1200,92,194,1006

**Each row still adds up, so a figure isn't always its nearest dollar.** Where the nearest dollars
wouldn't add up, which is about one row in three, a figure or two go to the dollar on their other
side. So $1.00 written, with 50 cents earned and 50 unearned, is `1` written, `1` earned and `0`
unearned. The figure that gives way is unearned. In a roll-forward it's returned, then new, and last
earned. No figure is ever a dollar or more from its cents.

Sums across rows or reports can be out by the rounding. The months' earned needn't add up to earned
to date, nor the portfolios to `--combined`. A roll-forward's earned can be a dollar from the other
report's, and so can its closing plus advance from unearned.

## Speed

`bench` times both methods on books of 1,000 policies, 10,000 and so on, to a million or `--up-to N`.
It prints the time per policy and per book, for the monthly roll-up alone on one core, and for a
whole close, from CSV to both reports, on all cores. On a four-core machine:

| Ten million policies | Running total | Day by day |
|-|-:|-:|
| Roll-up | 15 ns a policy, 0.15 s | 550 ns a policy, 5.5 s |
| Close | 19 ns a policy, 0.19 s | 510 ns a policy, 5.1 s |

From a cached file of 40 million policies (1.8 GB) in 5 to 300 portfolios, to a file, on a busy
four-core machine:

| Report | Time | Memory |
|-|-:|-:|
| `portfolios`, by month for a year | 0.6 to 0.7 s, a quarter of it in reading the file again | 6 to 10 MB |
| `policies`, for a month | 1.5 to 1.9 s, with 2.1 GB to write | 8 MB |

With `--roll-forward`, or a tenth of the policies cancelled, or both, these take up to a little over
twice as long, in about the same memory. `portfolios --by day` can then take nearly three times as
long, and four times the memory: 360 MB for a year of 5,000 large portfolios.
`--whole-dollars` adds next to nothing, or up to a fifth for a roll-forward of millions of rows.

A file is read a piece at a time on all cores. `portfolios` adds each policy to its portfolio's
running totals and drops it, though with thousands of portfolios or centuries of dates it keeps the
policies of the smaller ones. It then reads the file again, to see that it hasn't changed. `policies`
reads the file first to check it and then to print it, and with control totals once more in between.
Rows with quotes or blank lines among them are read several times as slowly as plain ones. A book
that comes through a pipe is held in memory, and `portfolios --method day-by-day` keeps every policy.
A bad book with a stray quote, or with no line feeds, can take about its own size in memory to refuse,
from a file or a pipe. A message that quotes a heading takes about three times that heading more.

## What's proved

For every premium, term, cancellation and as-of date:
- A policy's daily amounts and its return premium add up to exactly its premium.
- Until it's cancelled, each day's amount is less than a cent from its exact share, and the spare
  cents go to the earliest days. None is negative, and nothing is earned outside the term.
- From its cancellation date on, a policy earns nothing, has nothing unearned or in the reserve, and
  its written premium is what it has earned.
- Cancelling a policy changes no figure in cents, in either report, of a period that ends before
  that date.
- Running totals give exactly what the day-by-day walk does, for one policy or a list of them.
- The periods are in order, and cover the range with no gap or overlap. Within it, a new one starts
  on each day, on the first of each month, or never, as the step says.

A report is made in stages, a batch of rows at a time. Each stage is proved by itself:
- **Reading.** Once it's split into cells, a header is refused just when it has too many columns, a
  needed one is missing, one of the six comes twice, or a heading contains `cancel` and there's no
  cancellation column. A row is taken only if it's valid, and with the premium and dates that its
  cells say. No piece of the book's rows passes with a zero byte in it. No row of a batch is skipped
  by the fast reader, which takes rows without quotes. Any other row, once it's split into cells, is
  refused for those cells only if they're bad.
- **Control totals.** A batch adds just its rows and premiums to the totals, and those pass just when
  they equal each total that was given. Without `--expect-rows`, they also need at least one row.
- **Grouping.** Each row of a batch goes into its own portfolio just once, and joining the cores'
  results loses and repeats none. The portfolios are in order, and no name comes twice.
- **Cents.** By either method, a portfolio's figures are the sums of its policies' own. Earned to
  date plus unearned is the written premium. In a roll-forward, each figure is what the table above
  says. Opening plus new, less returned and earned, is closing, which is the next period's opening,
  and closing plus advance is unearned. No figure in either report is negative.
- **Whole dollars.** Each figure is less than a dollar from the same figure in cents, and none is
  negative. Earned to date plus unearned is still written, and a roll-forward still adds up and opens
  as it last closed. If a row's nearest dollars add up, those are its figures. Otherwise only unearned,
  or a roll-forward's new, returned and earned, can differ from them.
- **Printing.** The lines that are made for a portfolio, or for a batch of policies, have exactly
  those figures, each in its column and beside its period's dates.

These are proved too:
- No figure overflows, however large the premiums are.
- Nothing is printed until the check of the book's rows has ended, and the control totals have passed.
- Every read of a file of over 64 KB fails if the file's size or modification time has changed.
  `portfolios` prints nothing until its second pass over such a file has succeeded.

**Where the proofs stop.** What joins the stages is only tested, mostly against a plain reader and a
model of the reports on generated books. So it's tested, and not proved, that a finished report has
every policy of the book just once. In full, these are only tested:
- sharing a book among the cores and collecting their results, so that each row is checked, and is
  counted just once in the figures and in the control totals
- that a bad row or a failed read, on any core, fails the whole report, and which bad row is reported
- that reading a file again, and comparing, finds any overwrite that would mix two versions
- that a zero byte in the header is refused, and that only a row that has one is said to
- the memory that it takes to refuse a book
- which headings count as a column's name: any capitals, spaces around it, and `canceled`
- splitting the header and rows with quotes into cells, and choosing and copying a row's id or
  portfolio name, or `all`
- which of a roll-forward's figures gives way in dollars, and that no more do than it takes
- writing the headings, and then every line once and in order
- that each option takes effect, that a repeated one is refused, the exit codes, `generate` and `bench`
- that the fast reader takes ordinary rows, where a slip would only cost speed

**Checked as it runs.** A slip that read or wrote outside a buffer would stop the program. So would
running totals that were kept for other periods, or without the new premium that a roll-forward
needs. Each run of `bench` checks that the two methods agree on every policy that it times, and that
their reports have the same checksum.

**What can't be seen.** A book has no end mark, so one that's half written or cut short can pass for
a whole one. Control totals catch lost rows and lost cents, but **even both together can miss a cut in
the last row's last cell,** which can drop a cancellation date or shorten a name.

A report is of the file as it stood at one moment, or else it exits with 2, whatever the file's size
and time say. `policies` may have printed some rows by then, so check the exit code. A change is found
by reading the file twice and comparing 64-bit checksums, which stop accidents but not forgeries. So a
change that's undone during the run may not be seen, and nor may an overwrite that stays paused
throughout it: let a book's writer finish before you report on it. A pipe can only be read once, so a
change behind it isn't seen. The same goes for a file on standard input that has been partly read
already, or is open for writing too.
