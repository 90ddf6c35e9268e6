# Reviews

## 2027-01-09, at 198bf0b: no bug found

### What I tried
All of it was run through the built program.

- **A model of my own,** in Python with exact fractions and the real old routine, on 300 generated
  files with 12,542 reported orders. They had generated policies and periods, shuffled rows, many
  ties, times a nanosecond from each edge, mixed offsets, and values from 0.00 to trillions. It
  agreed with `split`'s credits and their order, and with every number in `compare`'s three tables.
- **Odd text:** values and times in about 50 spellings, the times as WHEN too, byte-order marks, line
  endings, UTF-16, stray quotes, formulas, control characters, look-alike names and odd policies.
- **Odd use:** the same export twice in one file, a file cut short, a link, a folder, the program
  piped into itself, a full disk, wrong ends with a missing file, and a rival old_attribution.py in
  the working folder.
- **Size:** one order of the largest value with a million records (4 seconds to compare), 300,000
  campaigns, 10,000 orders at one moment, and a name of 5 MB.

### For the owner to decide
None of these breaks a written rule, but each could hurt a user. The likeliest come first.

1. **`compare` takes minutes on one busy customer,** as README.md warns. A 1.7 MB file whose rows
   are all `guest`, with 40,000 visits and 4,000 orders, took 220 seconds and printed nothing
   meanwhile. Half of it took 58, and `split` takes 0.2. The old routine by itself needs 57 seconds
   for the same questions. A shared name also moves credit: if two guests each visit and then both
   buy, the first order takes both visits and the second is unattributed. Should there be a warning?
2. **A file that's cut inside its last value is accepted.** If the last row should end `,,,A,120.00`
   and stops at `,,,A,12`, the order is worth 12.00, with exit 0. Only the missing line ending
   shows it, and CSV allows that. Should such a file get a warning?
3. **Two stray quotes in an ignored column can hide orders.** With a `note` column, these rows give
   "1 order, worth 10.00" and exit 0. They're valid CSV, in which order B is part of A's note.

       a,2026-03-01T10:00:00Z,,,A,10.00,"
       a,2026-03-01T10:00:00Z,,,B,90.00,"

4. **Of an option that's given twice, the first is dropped without a word,** as NOTES.md says. So
   `--policy shares.txt --policy windows.txt` ignores shares.txt, and `--from junk --from 2026-03-05`
   exits 0. A setting that's repeated inside a policy is refused. Should an option be too?
5. **A policy whose lines end in a bare CR is ignored whole if it starts with a comment.** With
   `printf '# Last click\rshares 0 0 100\r'` as the policy, `split` exits 0 and divides the example's
   A1 50.00 and 50.00, as the defaults do. Without the comment it's refused, and so are journeys
   with such endings. Only LF and CRLF are promised. Should a CR inside a comment be refused?

I also saw two gaps that NOTES.md names and the owner has already settled: a click that's a reload
of one before a purchase leaves the next sale unattributed, and `shoes` with a Cyrillic o gets a
second line that looks the same.
