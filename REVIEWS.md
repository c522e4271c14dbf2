# Reviews

## 2027-01-07, at f6ae7fc

**No bug found in the program.** README.md promised too much of control totals, which is item 1 below.

### What I tried
- About 9,700 random books against a separate Python model, byte for byte: both commands and methods,
  every option, cancellations, premiums to 2^63 - 1, dates to the year 9999, quotes, line breaks in
  cells, mixed line endings, odd and very long names, bad rows and their line numbers. The model
  found which dollar figures should give way by trying every choice. The 24 given cases pass too.
- 1,440 races in which the book was overwritten, changed through a memory map, appended to, cut,
  renamed over, deleted or reached through a link that moved. No report mixed two versions.
- A full disk, a size limit, closed streams, pipes that stall for 200 s, one core, a report fed back
  in as a book, a book joined to itself, and odd command lines.
- 100 million policies (4.6 GB) from a file and from a pipe, most of a million portfolios, and the
  years 0 to 9999 by day. Nothing panicked or took unduly long.

### For the owner to decide
Each of these exits with 0 and gives no warning. `H-1` is 120000 cents from 2026-01-01 to 2027-01-01.

1. **A cut in the book's last cell can pass both control totals.** Cut the date off
   `H-1,home,120000,2026-01-01,2027-01-01,2026-02-15`, leaving its comma, and give `--expect-rows 1
   --expect-cents 120000`. 2026 then earns 120000, and not 14805. With `portfolio` last, a cut gave a
   portfolio `ho`. The tickets ask for this, since the totals match and the last line needs no line
   ending, but README.md said that control totals stop a cut book. Should they require that ending?
2. **A `cancelled` column under a slightly different heading is ignored.** With a tab or a no-break
   space after `cancelled`, or with `cancel_date`, that same policy earns 29610 in the first quarter,
   and not 14805. Control totals can't show it. Should a heading that's nearly one of the six be refused?
3. **Two stray quotes can swallow the rows between them.** If an ignored last column has only a ditto
   mark, `"`, in two rows, that's valid CSV for one long cell. With H-1 and then a policy of 50000,
   written was 120000, and not 170000. `--expect-rows 2` does refuse it.
4. **Whole dollars aren't always the nearest,** as the ticket asks. That's the open question in
   NOTES.md. 149 cents over three days, after the first, has 99 cents unearned, which prints as `0`.
5. **Whole dollars don't add up down a column, or agree between the two reports.** A policy of 14600
   cents for 2026, `--by day`, has earned `0` on each of its first five days, while earned to date
   reaches `2`. Its roll-forward has earned `0`, `1`, `0`, `1`, `0` for the same days. README.md warns of it.
6. **A good book with line breaks in its cells can take far more memory than README.md suggests.** With
   an eight-line note in each row, ending in a line break, a book of 195 MB took 180 MB, and one of
   974 MB took 370 to 440 MB. A two-line address in each row took 16 MB.

These behave as the owner has already decided in tickets: a repeated id is earned twice, `=1+1` is
printed unescaped, a cut book passes without control totals, a half-overwritten file that stays so is
reported as it stands, and a backdated cancellation restates its month.

## 2027-01-07, second review, at 256ee52

**Two bugs, both in books that have no line feeds.** I found no wrong figure for a well-formed book.

### Bugs
1. **A book with no line feeds can pass for an empty one, with exit code 0.** These lines end in NEL
   (U+0085), which is what `iconv -f IBM1047` makes of a mainframe's line endings:

       printf 'policy,portfolio,premium_cents,effective,expiry,cancelled\302\205' > book.csv
       printf 'H-1,home,120000,2026-01-01,2027-01-01,\302\205' >> book.csv
       earn portfolios book.csv --from 2026-01-01 --to 2026-12-31 --by range --combined

   - Right answer: no report, and exit code 1, or else H-1's 120000 cents. Rule 6 in NOTES.md says that
     no policy is ever silently left out, and README.md speaks of such a book as one that's refused.
   - It printed `all,2026-01-01,2026-12-31,0,0,0,0`, with no warning. Without `--combined`, and from
     `policies`, there were only headings. Two million policies were left out in the same way.
   - It's the same if the line feeds are deleted, or become spaces, as in `echo $(cat book.csv)`. The
     last column was `cancelled`, `portfolio` or an ignored one. With `expiry` last, the book is
     refused. `--expect-rows 1` refuses it too.
2. **Such a book takes five to eleven times its size in memory.** This one is minor.

       earn generate 20000000 | tr -d '\n' > book.csv
       earn portfolios book.csv --from 2026-01-01 --to 2026-12-31

   - Right answer: a refusal in about 0.9 GB, since README.md says that a bad book with no line feeds
     "can take its own size in memory to refuse". One with bare CRs or a stray quote does keep to that.
   - It was refused after 12 s, in 4.2 GB. The ratio is the same if only the header keeps its line feed.
     With 20 empty columns added, two million policies (127 MB) took 1.4 GB, and then met bug 1.

### What I tried
- About 4,200 books of up to 25,000 rows, 22 million in all, against a new Python model of the reports
  in cents, on 1 to 64 cores. They had rows inside quoted cells, cells of up to 600 KB, 300 columns,
  20,000 portfolios, names of around 16 bytes, ids of around 32, and premiums at each limit of the fast
  paths. 262 of them ran without AVX-512, under valgrind. None differed.
- Signals during each command, a report suspended for two minutes, and a touched file with a stalled
  reader. Sockets, terminals, non-blocking pipes, a named pipe with a late writer, odd file names, and
  a report appended to its own book. No unfinished report exited with 0.
- Time and memory on five million policies with UUIDs, long names, quotes, blank lines, open-ended
  terms, huge premiums or 70,000 portfolios. Each report took under 3 s by running totals.
- `generate` and `bench` with their smallest sizes and odd seeds.

### For the owner to decide
The first three exit with 0 and give no warning.

1. **A block of zero bytes in a book, as a crash or a broken copy can leave, can drop rows.** I zeroed
   each 4 KB block of `generate 10000` in turn, and 5 of the 101 books passed. With bytes 57344 to 61439
   zeroed, 97 policies were lost, and written was 2470385898, not 2495490205. `--expect-rows` catches
   it. Should a zero byte make a bad row?
2. **A file on standard input that can only be read once does give mixed reports.** A ticket accepts
   this gap, but the last review couldn't make it happen. I suspended a run on 8 million rows of 10000
   cents, and overwrote them with rows of 20000. Written was 132649650000, which is neither book's, and
   `--expect-rows` passed. All ten tries mixed, with the file open for writing too, or with a title line
   read first, as in `(read title; earn portfolios - …) < book.csv`. Plain `< book.csv` exited with 2.
3. **An option that's given twice takes its last value,** even a control total. So `--expect-rows 9
   --expect-rows 3` passes a book of three rows. Should a repeat be a wrong command line?
4. **Running out of file descriptors gives exit code 102,** which README.md doesn't list. With
   `ulimit -n 256` and `STET_CORES=128`, `policies` stopped partway. A limit of 1024 did for 256 cores.
