# Notes

## Open questions about the spec
None.

## What must always hold
These hold under any policy that's accepted, and in any period.

1. The credits for an order add up exactly to its value, including any left unattributed, and none
   is negative.
2. A visit after the purchase earns nothing.
3. A visit outside its channel's time window earns nothing.
4. Duplicating a visit record never changes the new result.
5. A sale isn't left unattributed while a visit qualifies for it.
6. Each campaign's old credit, plus the changes listed for it, is exactly its new credit.
7. Each visit that earns has exactly one credit for an order. One whose exact share is 0% doesn't
   earn.
8. The commands agree: a campaign's New is what `split` gives it, and `explain` says that a visit
   shares a sale exactly if `split` credits it.
9. Only duplicates and reloads are reported as double counting.
10. Changing windows or shares never moves any line's Old, Arithmetic or Double counting. Changing
    the reload gap never moves Old or Arithmetic.
11. No policy, an empty one and the one that `credit policy` prints all give the same answers.
12. When one period ends just where the next begins, no order is in both, and none falls between
    them.
13. A period only chooses which orders are reported, and never changes an order's credits, old or
    new. So a visit from before it can still earn, and an order of 0.01 or more from before it
    still uses up visits. With neither `--from` nor `--before`, every order is reported.
14. Adding or removing an order of 0.00 never changes another order's credits, old or new.
15. Putting U+FEFF, U+200B, U+200E, U+200F or U+2060 around an unquoted cell never changes an
    answer.

## Other rules
- By default, the windows are 30 days for search and affiliate, 14 for email, 7 for social and 1 for
  display and direct. The reload gap is 30 minutes, and the shares are 40/20/40.
- A reload follows another record of the same customer, channel and campaign by at most the reload
  gap, even if a purchase came between them. So someone who opens an email, buys, opens it again and
  buys again within the gap has the second sale unattributed.
- Any order, even a free one, looks back to the customer's previous order of 0.01 or more. With no
  visit since then, it's unattributed.
- Unpaid visits, direct arrivals among them, earn only when no advertising visit is left, and then
  share one split.
- A visit at the very moment of a purchase counts for it, and not for the next. A visit that's
  exactly as old as its window still earns.
- Orders that a customer places at the same moment share the same visits.
- Visits at the same moment go in order of campaign, with none first, and then of channel: search,
  affiliate, email, social, display, direct, and then the policy's new ones by name. The old routine
  sees them in that order too.
- Spare cents go to the shares that rounding cut most, and then to the earliest.
- A visit whose share only rounds to 0.00 keeps its row in `split`, even in an order of 0.00.
- The first seven corrections divide 40/20/40 under any policy. Shares is shown only if the policy's
  are different, even if that changes no order.
- The old routine loses 20% of a sale whose one visit was logged twice. That's shown under Two
  visits, and not as double counting, since the arithmetic comes first.
- A correction counts an order as changed only if some line's amount differs, so losing a share of
  0.00 isn't a change.
- A campaign that runs on several channels has one line. So does each unpaid channel, and those
  come after the campaigns, by New and then by label.
- Each customer's name is taken to be one person, even if guests share it.
- Names match only if they're the same characters, so case counts, and so does how an accent was
  typed.
- A campaign whose line would look like another, like the Total or like any of the policy's unpaid
  channels has its name in quotes, with a code such as \u{200b} for each character that isn't plain
  ASCII. So does one that starts with a quote. Letters of different alphabets that look alike aren't
  noticed.
- The old routine says nothing of a sale with no visit. The comparison shows it as unattributed, and
  not as lost.
- One bad row refuses the whole file. That includes a repeated order, a refund (a negative value), a
  fraction of a cent, a channel that the policy doesn't have, a campaign called (unattributed) or
  by an unpaid channel's label, and a time that's finer than a nanosecond or in a leap second.
- A file's orders may add up to at most 1,000,000,000,000,000.00, so that every total is exact.
- Spaces around a cell, blank rows and other columns are ignored. That includes no-break spaces and
  rule 15's invisible characters, in any mix, except outside a cell's quotes. So a cell of nothing
  else is empty. Inside a name they count, and other invisible characters count around it too.
- The columns' own names may be in any case.
- `split` puts a ' before a name that a spreadsheet would run as a formula. It does the same after a
  comma, semicolon, tab or line break inside a name, in case the spreadsheet is set to another
  separator, so `shoes;+running` is written `shoes;'+running`. Otherwise it writes names as they
  are, with no byte-order mark, so Excel would show an order 007 as 7 and garble accents.
- The policy is read before the journeys, so its mistakes are reported first. Its lines are numbered
  from 1, counting blank ones and comments, and a bare CR doesn't start a new one.
- In a policy, only spaces and tabs separate words, and a comment needs a line of its own. A comment
  needn't be UTF-8. A number may have leading zeros, but no sign.
- An order is in a period if it was placed at or after `--from`, and earlier than `--before`. A date
  means the start of that day in UTC.
- A period's end can't be finer than a nanosecond or in a leap second, as in the file. Unlike a
  cell, it can't have spaces around it. Its mistakes are reported before the policy's.
- The whole file is checked whatever the period, so the limit on sales counts all of its orders. But
  the old routine is asked only about the period's, so no other order can cause exit code 4.
- Only a report's own lines are checked for looking alike, so a campaign's name may be in quotes for
  the year and not for a month.
