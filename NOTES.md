# Notes

## Open questions about the spec
SPEC.md names the new rules but gives no numbers. These choices move money between campaigns, so the
marketing team should confirm them.

- **How long is each channel's window?** Search and affiliate 30 days, email 14, social 7, display
  and direct 1.
- **What is a reload?** A record that follows another of the same customer, channel and campaign by
  at most 30 minutes.
- **Do direct arrivals earn?** Only when no advertising visit can.
- **What does a repeat purchase look back to?** The customer's previous purchase. With no visit
  since then, it's unattributed.
- **Does the new split still favor the first and last visits?** Yes: 40% each, with 20% shared by
  those between. Two visits get half each.

## What must always hold
1. The credits for an order add up exactly to its value, including any left unattributed, and none
   is negative.
2. A visit after the purchase earns nothing.
3. A visit outside its channel's time window earns nothing.
4. Duplicating a visit record never changes the new result.
5. A sale isn't left unattributed while a visit qualifies for it.
6. Each campaign's old credit, plus the changes listed for it, is exactly its new credit.
