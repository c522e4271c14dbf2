# Notes

## Open questions about the spec
1. **Which days get the spare cents?** Every day of a policy has the same exact share, so all the
   remainders tie, and the spec gives no tie-break. Here the earliest days get them: 100 cents over
   three days is 34, 33, 33. So a policy in force is a little ahead of exact pro rata, by about 33
   cents on average, and that adds up: on a generated book of a million policies, it's $139,000 of
   the $1.98 billion earned by 2026-12-31. Spreading the spare cents evenly over the term would
   remove nearly all of it, but costs a division for each policy on each as-of date.
2. **Does the expiry date earn?** Here it doesn't: 2026-01-01 to 2027-01-01 is 365 days, and a
   renewal can start on the day that the old policy expires.
3. **Is a policy that hasn't started yet unearned?** A book has no booking dates, so here its whole
   premium is unearned, and isn't set apart as advance premium.
4. **Are there return premiums?** No day may earn a negative amount, so a negative premium is
   refused.
5. **May rows be appended to a book while it's being read?** Here that fails the report, because it
   can't be told from a longer book being saved over the file. To report on a file that keeps
   growing, copy it first.
6. **How should a book show that it's complete?** Here it doesn't have to. If its export has stalled
   or died between two rows, the rows so far get a report, with exit code 0. If `premium_cents` is
   the last column, a cut inside it reads 120000 as 120. Requiring a final line feed would catch
   that, but refuse some valid CSV. A row count or a control total to check against would catch both.
7. **Are size and modification time enough to notice a change?** Here they are. So a book that's
   overwritten during a report, by `cp -p` from a file with the same size and time or through a
   memory map, gives a mix of both versions with exit code 0. Reading every book twice and comparing
   checksums would catch that, and about double the time of `portfolios`.
8. **Is a repeated policy id a mistake?** Here it isn't, so a policy that's exported twice is earned
   twice. Refusing it would mean holding every id in memory.
9. **Should a book with no `portfolio` column need `--combined`?** Here it doesn't, so a column
   that's headed `Portfolio` is ignored, and every policy is reported under `all`.
10. **Will reports be opened in a spreadsheet?** Ids and names are printed as they were read, so a
    spreadsheet may take one such as `=1+1` for a formula. Escaping them would change them for the
    programs that read reports.

## Rules that must always hold
1. A policy's daily amounts add up to exactly its written premium.
2. Each day's amount is less than one cent away from that day's exact share.
3. No day earns a negative amount, and nothing is earned outside the policy's term.
4. For every policy and every as-of date, running totals give exactly what the day-by-day walk does.
5. A portfolio's figures are the sums of its policies' figures, and earned plus unearned is always
   the written premium.
6. A book with a bad row gives no report at all, so no policy is ever silently left out.
7. A report never mixes two versions of a book's file that differ in size or modification time.

## Other rules
- A policy id may be empty.
- Columns that are ignored may share a name.
- Portfolio names are compared and sorted byte by byte, so `Home` and `home` are two portfolios.
- Cells aren't trimmed, and blank lines are skipped. Only one bad row is reported.
- Text that isn't UTF-8 is reported before any other problem. Otherwise it's the first bad row.
- If a file of over 64 KB is written to or touched while a report is reading it, even to append
  rows, the exit code is 2, and whatever has been printed is no report. A smaller one is read again.
  Renaming a new file over it is harmless, and gives the report of the old one.
- A report keeps the rows in which nothing is earned.
- Generated policies start in 2025 or 2026, cost $50 to $5,000, and mostly run for a year or half of
  one. `bench` times the close of December 2026.
