# Reviews

## 2027-01-09, at 198bf0b: no bug found

### What I tried
All of it was run through the built program.

- **A model of my own,** in Python with exact fractions and the real old routine, on 300 generated
  files with 12,542 reported orders. They had generated policies and periods, shuffled rows, many
  ties, times a nanosecond from each edge, mixed offsets, and values from 0.00 to trillions. It
  agreed with `split`'s credits and their order, and with every number in `compare`'s three tables.
- **Odd text:** values and times in about 50 spellings, the times as WHEN too, byte-order marks, line
  endings, UTF-16, stray quotes, formulas, control characters, look-alike names and odd policies.
- **Odd use:** the same export twice in one file, a file cut short, a link, a folder, the program
  piped into itself, a full disk, wrong ends with a missing file, and a rival old_attribution.py in
  the working folder.
- **Size:** one order of the largest value with a million records (4 seconds to compare), 300,000
  campaigns, 10,000 orders at one moment, and a name of 5 MB.

### For the owner to decide
None of these breaks a written rule, but each could hurt a user. The likeliest come first.

1. **`compare` takes minutes on one busy customer,** as README.md warns. A 1.7 MB file whose rows
   are all `guest`, with 40,000 visits and 4,000 orders, took 220 seconds and printed nothing
   meanwhile. Half of it took 58, and `split` takes 0.2. The old routine by itself needs 57 seconds
   for the same questions. A shared name also moves credit: if two guests each visit and then both
   buy, the first order takes both visits and the second is unattributed. Should there be a warning?
2. **A file that's cut inside its last value is accepted.** If the last row should end `,,,A,120.00`
   and stops at `,,,A,12`, the order is worth 12.00, with exit 0. Only the missing line ending
   shows it, and CSV allows that. Should such a file get a warning?
3. **Two stray quotes in an ignored column can hide orders.** With a `note` column, these rows give
   "1 order, worth 10.00" and exit 0. They're valid CSV, in which order B is part of A's note.

       a,2026-03-01T10:00:00Z,,,A,10.00,"
       a,2026-03-01T10:00:00Z,,,B,90.00,"

4. **Of an option that's given twice, the first is dropped without a word,** as NOTES.md says. So
   `--policy shares.txt --policy windows.txt` ignores shares.txt, and `--from junk --from 2026-03-05`
   exits 0. A setting that's repeated inside a policy is refused. Should an option be too?
5. **A policy whose lines end in a bare CR is ignored whole if it starts with a comment.** With
   `printf '# Last click\rshares 0 0 100\r'` as the policy, `split` exits 0 and divides the example's
   A1 50.00 and 50.00, as the defaults do. Without the comment it's refused, and so are journeys
   with such endings. Only LF and CRLF are promised. Should a CR inside a comment be refused?

I also saw two gaps that NOTES.md names and the owner has already settled: a click that's a reload
of one before a purchase leaves the next sale unattributed, and `shoes` with a Cyrillic o gets a
second line that looks the same.

## 2027-01-09, at 25412b8: one small bug, in the names that `split` writes

I looked where the review above didn't, and its five cases still stand. I found no wrong amount.

### The bug
**`split` can put a ' in the middle of a name.** With this file:

    customer,time,channel,campaign,order,value
    a,2026-03-01T09:00:00Z,search,shoes;+running,,
    a,2026-03-01T10:00:00Z,,,A,10.00

- **The right answer** has the campaign `shoes;+running`. NOTES.md says that `split` puts a ' *before*
  a name that would run as a formula, and "otherwise it writes names as they are".
- **The program** exits 0 and writes `shoes;'+running`, while `compare` has `shoes;+running`.

Likewise `Sale,-50% off` becomes `Sale,'-50% off`, and it happens to customers and orders too: order
`A;-B` is written `A;'-B`, which `explain` says the file doesn't have. So such rows don't match the
export or the comparison by name, even with a leading ' taken off. The harm is small, since no two
of the names that I tried became one. The mark does protect a spreadsheet that's set to another
separator, so the owner may prefer it to what NOTES.md says.

### What I tried
All of it was run through the program that `stet release` builds.

- **`explain` against a model of my own,** on 3,031 orders under generated policies, in years from 2
  to 9996. Every record's place and fate agreed, and so did every line's New.
- **Damaged CSV:** 4,000 copies of the example, with mixed quoting and stray characters. Each was
  refused with no output, or read as Python's CSV reader reads it. Line numbers stay right after
  blank rows and cells of several lines.
- **Names:** 44 odd ones as customer, campaign and order, read back from `split` and given to
  `explain`.
- **Arguments:** empty, misplaced and misspelled options, the first and last possible times as a
  period's ends, and `invent`'s extreme seeds and counts.
- **Running it:** moved, through a link, without its folder, with an empty or odd environment, with
  closed or non-blocking streams, eight at once, and with its file overwritten during a run.
- **The Python process:** pausing it for 20 seconds leaves the totals the same, and it ends when the
  program is ended. Killing it gives no report, a stack trace and exit 101, which README.md doesn't
  list.
- **Size:** a 4.6 GB export with a wide ignored column (38 seconds to compare, in 9 GB of memory), a
  policy of 50,000 channels, and `explain` on 3 million records (17 seconds).

### For the owner to decide
Each of these follows the written rules, and exits 0 with no warning.

1. **An order of 0.00 uses up the visits before it.** After a click on `shoes`, a free gift is logged
   as its own order, and the 200.00 order a second later. `shoes` gets 0.00, and the 200.00 is
   unattributed. Should a free order count as a purchase?
2. **An invisible character makes another customer.** If a visit's row starts with a byte-order mark,
   as it can when files with no header are joined, that customer's 200.00 order is unattributed.
   Likewise a campaign that's just a zero-width space isn't refused as missing, and gets a line with
   a blank label. Should such characters be ignored around a cell, as spaces are?
3. **A dot between thousands is read as a decimal point** if the value ends in 0. In a currency with
   no cents, orders of `12.990` and `990` come to 1,002.99. Should a third decimal place be refused?

## What the owner decided

Five of the cases above were bugs, and are mended: an order of 0.00, invisible characters, a dot
between thousands, a bare CR in a policy, and an option that's given twice. The others are settled
as the program stands. That includes the ' inside a name, where NOTES.md was wrong.
