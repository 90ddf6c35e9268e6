# Notes

## Open questions about the spec
SPEC.md names the new rules but gives no numbers. These choices move money between campaigns, so the
marketing team should confirm them.

- **How long is each channel's window?** Search and affiliate 30 days, email 14, social 7, display
  and direct 1.
- **What is a reload?** A record that follows another of the same customer, channel and campaign by
  at most 30 minutes.
- **Is a click just after a purchase still a reload?** Yes, if it's within those 30 minutes. So
  someone who opens an email, buys, opens it again and buys again has the second sale unattributed.
  A purchase could end the visit instead, and the email would earn both.
- **Do direct arrivals earn?** Only when no advertising visit can.
- **What does a repeat purchase look back to?** The customer's previous purchase. With no visit
  since then, it's unattributed.
- **Does the new split still favor the first and last visits?** Yes: 40% each, with 20% shared by
  those between. Two visits get half each.
- **Is one visit that's logged twice a fault of arithmetic, or of double counting?** The old routine
  loses 20% of such a sale, and mending either fault would restore it. It's shown under Two visits,
  since the arithmetic comes first. Putting Duplicates and Reloads first would show it under those.
- **Do guests share one customer name?** Each name is taken to be one person. A shared name would
  mix strangers' visits, and make `compare` slow, since its time grows with the square of one
  customer's history. Such rows could be refused or left out instead.
- **Are Spring and spring one campaign?** No. Names match only if they're the same characters, so
  case counts, and so does how an accent was typed. They could be merged instead.
- **Will `split`'s file be opened in Excel?** Names are written as they are, with no byte-order
  mark, so Excel would show an order 007 as 7 and garble accents. Marking them for Excel would
  change them for programs that read the file.

## What must always hold
1. The credits for an order add up exactly to its value, including any left unattributed, and none
   is negative.
2. A visit after the purchase earns nothing.
3. A visit outside its channel's time window earns nothing.
4. Duplicating a visit record never changes the new result.
5. A sale isn't left unattributed while a visit qualifies for it.
6. Each campaign's old credit, plus the changes listed for it, is exactly its new credit.
7. Each visit that earns has exactly one credit for an order.
8. The commands agree: a campaign's New is what `split` gives it, and `explain` says that a visit
   shares a sale exactly if `split` credits it.
9. Only duplicates and reloads are reported as double counting.

## Other rules
- A visit at the very moment of a purchase counts for it, and not for the next. A visit that's
  exactly as old as its window still earns.
- Orders that a customer places at the same moment share the same visits.
- Visits at the same moment go in order of campaign, and then of channel as README.md lists them.
- Spare cents go to the shares that rounding cut most, and then to the earliest.
- A correction counts an order as changed only if some line's amount differs, so losing a share of
  0.00 isn't a change.
- A campaign that runs on several channels has one line.
- A campaign whose line would look like another, or like the Total, has its name in quotes, with a
  code such as \u{200b} for each character that isn't plain ASCII. So does one that starts with a
  quote. Letters of different alphabets that look alike aren't noticed.
- The old routine says nothing of a sale with no visit. The comparison shows it as unattributed, and
  not as lost.
- One bad row refuses the whole file. That includes a repeated order, a refund (a negative value), a
  fraction of a cent, an unknown channel, a campaign called (direct) or (unattributed), and a time
  that's finer than a nanosecond or in a leap second.
- A file's orders may add up to at most 1,000,000,000,000,000.00, so that every total is exact.
- Spaces around a cell, blank rows and other columns are ignored. That includes no-break spaces,
  except outside a cell's quotes. The columns' own names may be in any case.
- `split` puts a ' before a name that a spreadsheet would run as a formula.
