# Notes

## Open questions about the spec
None.

## Rules that must always hold
1. A policy's daily amounts and its return premium add up to exactly its premium. So the daily
   amounts alone add up to its final written premium.
2. While a policy is in force, each day's amount is less than one cent away from that day's exact
   share of the full premium. No day earns a negative amount, and nothing is earned outside the
   policy's term, or from its cancellation date on.
3. For every policy and every as-of date, running totals give exactly what the day-by-day walk does.
4. Cancelling a policy changes no figure of a period that ends before the cancellation date.
5. A portfolio's figures in cents are the sums of its policies' figures, and no figure in dollars is
   a dollar or more away from the same figure in cents.
6. Every row of a report adds up, in cents or in dollars, and no figure is negative. Earned to date
   plus unearned is the written premium. In a roll-forward, opening plus new, less returned and
   earned, is closing, and that's the next period's opening.
7. No policy or cancellation is silently left out. So there's no report at all of a book that has a
   bad row, a zero byte, `cancel` in a heading but no cancellation column, or, without
   `--expect-rows 0`, no policy rows.
8. When control totals are given, a report is printed only if its book has exactly those totals.
9. A report that exits with 0 never mixes two versions of a book's file, whatever its size and time
   say. A change that's undone during the run, or an overwrite that stays paused throughout it,
   needn't be seen, and nor need a change to a book that can only be read once.

## Other rules
### Figures
- A policy that hasn't started is written and unearned. That goes for one that's cancelled on its
  effective date too, which is in advance until that date.
- A policy in force is a little ahead of exact pro rata, by its spare cents. A cancelled one keeps
  those of the days that it earned, so its return premium can be a little less than pro rata.
- Each row is earned by itself, even if its id is repeated. An id may be empty.
- Portfolio names are compared and sorted byte by byte, so `Home` and `home` are two portfolios.
- Ids and names are printed with only CSV's quoting, so a spreadsheet may take `=1+1` for a formula.

### Books
- Blank lines are skipped, the last line needs no line ending, and a quoted cell may span lines.
- A row's cells aren't trimmed, so a `cancelled` cell that has only spaces makes a bad row.
- Only ASCII capitals and plain spaces are overlooked in a column's name, and not tabs or no-break
  spaces. So `portfolio` and `Portfolio` are a repeat. Columns that are ignored may share a name.
- A control total is written in digits alone, with no sign or separator. One that's larger than any
  book's is a total that differs, and not a wrong command line, up to 5,000 digits.

### Messages
- Only one of a book's problems is reported. Text that isn't UTF-8 comes before any other, and
  otherwise it's the first bad row. In that row a zero byte comes before other faults, unless the CSV
  went wrong on an earlier line of it.
- A header's fault is on line 1, unless blank lines come before it. A missing or repeated column is
  reported before a heading with `cancel` in it.
- A column's name is given in lower case, and `canceled` as `cancelled`. A heading with `cancel` in it
  is given as it's written, with any quotes inside it still doubled, and with control characters other
  than tabs as escapes, such as `\x0a`.

### A file that changes
- If a file of over 64 KB is written to or touched while a report is reading it, even to append
  rows, the exit code is 2. But a write that keeps the size and time, and comes before a part is first
  read or after it's last read, may pass, and the report is then of one version.
- A smaller file is read again, up to four times, until two reads agree.
- A bad row or a total that differs is also of one version of the file, or else the exit code is 2.
- Renaming a new file over the book is harmless, and gives the report of the old one.

### Generated books
- Generated policies start in 2025 or 2026, cost $50 to $5,000, and mostly run for a year or half of
  one. `bench` times the close of December 2026.
