# Reviews

## 2027-01-07, at f6ae7fc

**No bug found in the program.** README.md promised too much of control totals, which is item 1 below.

### What I tried
- About 9,700 random books against a separate Python model, byte for byte: both commands and methods,
  every option, cancellations, premiums to 2^63 - 1, dates to the year 9999, quotes, line breaks in
  cells, mixed line endings, odd and very long names, bad rows and their line numbers. The model
  found which dollar figures should give way by trying every choice. The 24 given cases pass too.
- 1,440 races in which the book was overwritten, changed through a memory map, appended to, cut,
  renamed over, deleted or reached through a link that moved. No report mixed two versions.
- A full disk, a size limit, closed streams, pipes that stall for 200 s, one core, a report fed back
  in as a book, a book joined to itself, and odd command lines.
- 100 million policies (4.6 GB) from a file and from a pipe, most of a million portfolios, and the
  years 0 to 9999 by day. Nothing panicked or took unduly long.

### For the owner to decide
Each of these exits with 0 and gives no warning. `H-1` is 120000 cents from 2026-01-01 to 2027-01-01.

1. **A cut in the book's last cell can pass both control totals.** Cut the date off
   `H-1,home,120000,2026-01-01,2027-01-01,2026-02-15`, leaving its comma, and give `--expect-rows 1
   --expect-cents 120000`. 2026 then earns 120000, and not 14805. With `portfolio` last, a cut gave a
   portfolio `ho`. The tickets ask for this, since the totals match and the last line needs no line
   ending, but README.md said that control totals stop a cut book. Should they require that ending?
2. **A `cancelled` column under a slightly different heading is ignored.** With a tab or a no-break
   space after `cancelled`, or with `cancel_date`, that same policy earns 29610 in the first quarter,
   and not 14805. Control totals can't show it. Should a heading that's nearly one of the six be refused?
3. **Two stray quotes can swallow the rows between them.** If an ignored last column has only a ditto
   mark, `"`, in two rows, that's valid CSV for one long cell. With H-1 and then a policy of 50000,
   written was 120000, and not 170000. `--expect-rows 2` does refuse it.
4. **Whole dollars aren't always the nearest,** as the ticket asks. That's the open question in
   NOTES.md. 149 cents over three days, after the first, has 99 cents unearned, which prints as `0`.
5. **Whole dollars don't add up down a column, or agree between the two reports.** A policy of 14600
   cents for 2026, `--by day`, has earned `0` on each of its first five days, while earned to date
   reaches `2`. Its roll-forward has earned `0`, `1`, `0`, `1`, `0` for the same days. README.md warns of it.
6. **A good book with line breaks in its cells can take far more memory than README.md suggests.** With
   an eight-line note in each row, ending in a line break, a book of 195 MB took 180 MB, and one of
   974 MB took 370 to 440 MB. A two-line address in each row took 16 MB.

These behave as the owner has already decided in tickets: a repeated id is earned twice, `=1+1` is
printed unescaped, a cut book passes without control totals, a half-overwritten file that stays so is
reported as it stands, and a backdated cancellation restates its month.
