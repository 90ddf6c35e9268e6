# Notes

## Open questions about the spec
None.

## What must always hold
These hold under any policy that's accepted, and in any period.

1. The credits for an order add up exactly to its value, including any left unattributed, and none
   is negative.
2. A visit after the purchase, or outside its channel's time window, earns nothing.
3. Duplicating a visit record never changes the new result.
4. A sale isn't left unattributed while a visit qualifies for it.
5. Each visit that earns has exactly one credit for an order. One whose exact share is 0% doesn't
   earn.
6. Each campaign's old credit, plus the changes listed for it, is exactly its new credit.
7. The commands agree: a campaign's New is what `split` gives it, and `explain` says that a visit
   shares a sale exactly if `split` credits it.
8. Only duplicates and reloads are reported as double counting. Changing windows or shares never
   moves any line's Old, Arithmetic or Double counting, and changing the reload gap never moves Old
   or Arithmetic.
9. No policy, an empty one and the one that `credit policy` prints all give the same answers.
10. A period only chooses which orders are reported, and never changes an order's credits, old or
    new. When one period ends just where the next begins, no order is in both, and none falls
    between them.
11. Adding or removing an order of 0.00 never changes another order's credits, old or new.
12. Putting U+FEFF, U+200B, U+200E, U+200F or U+2060 around an unquoted cell never changes an
    answer.

## Other rules
These are the ones that neither SPEC.md nor README.md gives.

### Dividing a sale
- A record is a reload even if a purchase came between it and the record before. So someone who
  opens an email, buys, opens it again and buys again within the gap has the second sale
  unattributed.
- A visit at the very moment of a purchase counts for it, and not for a later one. Orders that a
  customer places at the same moment share the same visits.
- A visit that's exactly as old as its window still earns.
- Visits at the same moment go in order of campaign, with none first, and then of channel: search,
  affiliate, email, social, display, direct, and then the policy's new ones by name. The old routine
  sees them in that order too.
- Spare cents go to the shares that rounding cut most, and then to the earliest.

### Reading the journeys
- Names match only if they're the same characters, so case counts, and so does how an accent was
  typed. Each customer's name is taken to be one person, even if guests share it.
- Spaces around a cell, blank rows and other columns are ignored, and the columns' own names may be
  in any case. Spaces include no-break spaces and rule 12's invisible characters, in any mix, except
  outside a cell's quotes. So a cell of nothing else is empty. Inside a name they count, and other
  invisible characters count around it too.
- Bad rows include a repeated order, a refund (a negative value), a fraction of a cent, a channel
  that the policy doesn't have, and a campaign called (unattributed) or by an unpaid channel's
  label.
- A time can't be finer than a nanosecond or in a leap second, in the file or as a period's end.
  Unlike a cell, a period's end can't have spaces around it.
- A file's orders may add up to at most 1,000,000,000,000,000.00, so that every total is exact. That
  counts all of them, whatever the period.

### Reading a policy, and reporting mistakes
- In a policy, only spaces and tabs separate words, and a comment needs a line of its own. A comment
  needn't be UTF-8. A number may have leading zeros, but no sign.
- A policy's lines are numbered from 1, counting blank ones and comments, and a bare CR doesn't
  start a new one.
- A mistake in a period's ends is reported first, then one in the policy, and then one in the
  journeys.
- The old routine is asked only about the period's orders, so no other can cause exit code 4.

### What `split` prints
- A visit whose share only rounds to 0.00 keeps its row, even in an order of 0.00.
- A ' goes before a name that a spreadsheet would run as a formula. One also goes after a comma,
  semicolon, tab or line break inside a name, in case the spreadsheet is set to another separator,
  so `shoes;+running` is written `shoes;'+running`. Otherwise names are written as they are, with no
  byte-order mark, so Excel would show an order 007 as 7 and garble accents.
- Every cell of a row is in quotes if one of them starts with ASCII punctuation, as `(direct)`,
  `(unattributed)` and `'=1+1` do. The same goes if one has a `;`, `=`, `@` or control character in
  it, or a `+` or `-` after a space or comma. In other rows, only a cell that has a comma or a quote
  is in quotes, so `spring, part 2` is and `plain sale` isn't.

### What `compare` and `explain` print
- A campaign that runs on several channels has one line. The unpaid channels' lines come after the
  campaigns', by New and then by label.
- The old routine loses 20% of a sale whose one visit was logged twice. That's shown under Two
  visits, and not as double counting, since the arithmetic comes first.
- A campaign whose line would look like another, like the Total or like any of the policy's unpaid
  channels has its name in quotes, with a code such as \u{200b} for each character that isn't plain
  ASCII. So does one that starts with a quote. Only the report's own campaigns are compared, so a
  name may be in quotes for the year and not for a month. Letters of different alphabets that look
  alike aren't noticed.
