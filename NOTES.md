# Notes

## Open questions about the spec
1. **Which days get the spare cents?** Every day of a policy has the same exact share, so all the
   remainders tie, and the spec gives no tie-break. Here the earliest days get them: 100 cents over
   three days is 34, 33, 33. So a policy in force is a little ahead of exact pro rata, by about 33
   cents on average, and that adds up: on a generated book of a million policies, it's $139,000 of
   the $1.98 billion earned by 2026-12-31. Spreading the spare cents evenly over the term would
   remove nearly all of it, but costs a division for each policy on each as-of date.
2. **Does the expiry date earn?** Here it doesn't: 2026-01-01 to 2027-01-01 is 365 days, and a
   renewal can start on the day that the old policy expires.
3. **Is a policy that hasn't started yet unearned?** A book has no booking dates, so here its whole
   premium is unearned, and isn't set apart as advance premium.
4. **Are there return premiums?** No day may earn a negative amount, so a negative premium is
   refused.
5. **May rows be appended to a book while it's being read?** Here that fails the report, because it
   can't be told from a longer book being saved over the file. To report on a file that keeps
   growing, copy it first.

## Rules that must always hold
1. A policy's daily amounts add up to exactly its written premium.
2. Each day's amount is less than one cent away from that day's exact share.
3. No day earns a negative amount, and nothing is earned outside the policy's term.
4. For every policy and every as-of date, running totals give exactly what the day-by-day walk does.
5. A portfolio's figures are the sums of its policies' figures, and earned plus unearned is always
   the written premium.
6. A book with a bad row gives no report at all, so no policy is ever silently left out.
7. A report never mixes two versions of a book's file.

## Other rules
- Each row of a book is earned by itself, even if its policy id is repeated or empty.
- Portfolio names are compared and sorted byte by byte, so `Home` and `home` are two portfolios.
- Cells aren't trimmed, and blank lines are skipped. Only one bad row is reported.
- Text that isn't UTF-8 is reported before any other problem. Otherwise it's the first bad row.
- If a file of over 64 KB is written to or touched while a report is reading it, even to append
  rows, the exit code is 2, and whatever has been printed is no report. A smaller one is read again.
  Renaming a new file over it is harmless, and gives the report of the old one.
- A report keeps the rows in which nothing is earned.
- Ids and names are printed as they were read, so a spreadsheet may take one for a formula.
- Generated policies start in 2025 or 2026, cost $50 to $5,000, and mostly run for a year or half of
  one. `bench` times the close of December 2026.
