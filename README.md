# Who gets credit for sales
A marketing team judges its campaigns by the sales that are credited to them. The command `credit`
reads a file of customers' visits and orders, and divides each sale among the advertising visits
that led to it.

It replaces the team's old routine, the Python function in legacy/old_attribution.py. Both give 40%
of a sale to the first visit, 40% to the last and 20% to those between. But the old routine gets
three things wrong:
- It loses 20% of a sale that has only two visits.
- It rounds each share by itself, which loses or invents cents.
- It counts a reload, or a record that was logged twice, as another visit.

The new rules also change the team's policy on old visits, repeat purchases and direct arrivals.
`credit` can run the same journeys through both, to show how much of each campaign's change comes
from mending those faults, and how much from policy.

## Splitting sales
Run these examples from the project's top folder. First build the program, which needs Python 3.11
or later and a C compiler. Keep the folder out/credit.foreign beside it.

    stet release -o out/credit

The input has a row for each visit and each order. These are two of the customers in
[examples/journeys.csv](examples/journeys.csv):

    customer,time,channel,campaign,order,value,note
    bob,2026-03-02T08:00:00Z,social,spring,,,
    bob,2026-03-03T08:00:00Z,search,shoes,,,
    bob,2026-03-04T08:00:00Z,email,newsletter,,,
    bob,2026-03-04T08:30:00Z,,,B1,49.99,the old shares round up to 50.00
    dev,2026-03-07T10:00:00Z,social,spring,,,
    dev,2026-03-08T20:00:00Z,display,banners,,,
    dev,2026-03-08T20:01:00Z,display,banners,,,a reload
    dev,2026-03-08T20:04:00Z,display,banners,,,another
    dev,2026-03-08T20:15:00Z,,,D1,120.00,

`split` prints every order's credits as CSV.

    out/credit split examples/journeys.csv

These are its rows for those two customers:

    customer,order,visited,channel,campaign,credit
    bob,B1,2026-03-02T08:00:00Z,social,spring,20.00
    bob,B1,2026-03-03T08:00:00Z,search,shoes,10.00
    bob,B1,2026-03-04T08:00:00Z,email,newsletter,19.99
    dev,D1,2026-03-07T10:00:00Z,social,spring,60.00
    dev,D1,2026-03-08T20:00:00Z,display,banners,60.00

Bob's three visits divide his order 40/20/40, and add up to exactly 49.99. Dev's two reloads are
part of one visit to the banners, so he made two visits, and each gets half.

## The new rules
1. **Duplicates.** Identical visit records count once.
2. **Reloads.** A record at most the reload gap after another of the same customer, channel and
   campaign is part of the same visit, which keeps the time of its first record.
3. **Windows.** A visit can earn for as long as its channel's window. A visit after the purchase
   can't earn.
4. **Repeats.** A purchase uses up the visits before it, so the next one can't credit them. An
   order of 0.00 uses up none, though it's counted and reported like any other.
5. **Direct.** Unpaid visits, such as direct arrivals, earn only if no advertising visit is left.
   Then they share the sale, whichever unpaid channels they came by.
6. **Shares.** The first visit, those between together, and the last each get their percentage. Two
   visits divide the sale in the ratio of first to last, or in halves if both are 0, and one gets it
   all. With none, the sale is unattributed. A visit whose exact share is 0% doesn't earn.

[NOTES.md](NOTES.md) has the finer points, such as ties and who gets a spare cent.

## Comparing with the old routine
`compare` starts from the old routine's credits, and brings in one correction at a time.

    out/credit compare examples/journeys.csv

It prints these two tables, and then a key to the corrections. The first groups each campaign's
change by its cause, and the second shows each correction. A dot means no change.

    9 orders, worth 814.99. The old routine accounts for 795.00.

    Campaign           Old  Arithmetic  Double counting  Policy     New
    shoes           192.00      +10.00            +8.00  +65.00  275.00
    newsletter      160.00       +9.99                .  +75.00  244.99
    spring          153.00           .           +12.00  -25.00  140.00
    banners         152.00           .           -12.00  -80.00   60.00
    coupons          48.00           .            -8.00       .   40.00
    (direct)         90.00           .                .  -60.00   30.00
    (unattributed)    0.00           .                .  +25.00   25.00
    Total           795.00      +19.99                .       .  814.99

    Campaign        Two visits  Rounding  Duplicates  Reloads  Windows  Repeats  Direct
    shoes               +10.00         .       +8.00        .   +20.00        .  +45.00
    newsletter          +10.00     -0.01           .        .   +60.00        .  +15.00
    spring                   .         .           .   +12.00        .   -25.00       .
    banners                  .         .           .   -12.00   -80.00        .       .
    coupons                  .         .       -8.00        .        .        .       .
    (direct)                 .         .           .        .        .        .  -60.00
    (unattributed)           .         .           .        .        .   +25.00       .
    Total               +20.00     -0.01           .        .        .        .       .

Two visits and Rounding mend the arithmetic, Duplicates and Reloads mend the double counting, and
the rest are policy. Each correction is measured on top of those to its left. Where two overlap, as
when a reload is also too old, the earlier one gets the change.

`explain` says what became of each of a customer's visits for one order, and shows the same tables
for just that order.

    out/credit explain examples/journeys.csv D1

`invent` makes up journeys to try the program on. In place of a file, `-` reads standard input.

    out/credit invent --customers 5000 --seed 7 | out/credit compare -

## The file of journeys
The file is a CSV with the columns `customer`, `time`, `channel`, `campaign`, `order` and `value`.
A visit's row has a channel and a campaign (none for an unpaid channel, such as `direct`), and an
order's row has an order and a value. Times are written as in the example (RFC 3339), and are
compared to the nanosecond. One bad row refuses the whole file.

A value has a point before its cents, and nothing between thousands. One that ends in a point and
exactly three digits refuses the file, since `12.990` could mean either `12990.00` or `12.99`. Write
one of those instead. `12.9900`, as databases export it, is read as 12.99.

Two kinds of damage leave a valid CSV, so they give a wrong answer with no warning:
- A file that's cut inside its last value is accepted. If `120.00` is cut to `12`, the order is
  worth 12.00.
- Two stray quotes in an ignored column, such as `note`, can hide rows. All that lies between them
  is read as one cell.

## Setting a policy
`split`, `compare` and `explain` take `--policy POLICY`, which names a text file of the channels and
numbers for those rules. `out/credit policy` prints the defaults in that form:

    advertising search 30d
    advertising affiliate 30d
    advertising email 14d
    advertising social 7d
    advertising display 1d
    unpaid direct 1d
    reload 30m
    shares 40 20 40

Whatever a file doesn't mention keeps its default, so
[examples/last-click.txt](examples/last-click.txt) is a whole policy:

    # Last click, with two channels of our own
    advertising sms 48h
    unpaid organic 7d
    shares 0 0 100

This splits the example under it:

    out/credit split --policy examples/last-click.txt examples/journeys.csv

- An `advertising` or `unpaid` line sets a channel's window, and adds the channel if it's new. A
  name is lower-case ASCII letters, digits, `_` and `-`, and isn't `unattributed`. The six above
  keep their kinds. Each unpaid channel has its own line in a report, such as (organic).
- `reload` sets the reload gap. A length is a whole number and `m`, `h` or `d`, from zero to 3650
  days.
- `shares` takes three whole percentages that add up to 100. If they aren't 40 20 40, a report has
  an eighth correction, Shares, and the other seven go on dividing 40/20/40.
- Lines come in any order. Blank lines and those that start with `#` are ignored. Any other line, or
  a second one for the same channel or setting, refuses the policy.
- Lines end in LF or CR LF. Any other CR refuses the policy, even in a comment or at the very end.

## Reporting on one period
`split` and `compare` take `--from WHEN` and `--before WHEN`, together or alone. This is March:

    out/credit compare --from 2026-03-01 --before 2026-04-01 examples/journeys.csv

WHEN is a date, which means the start of that day in UTC, or a time as the journeys have it, such as
`2026-03-01T00:00:00-05:00`. Only the orders placed at or after `--from`, and earlier than
`--before`, are reported, and `compare` starts with a line that gives those ends in UTC.

An order's credits are the same in any period that has it. A February visit can earn for a March
order, unless a February purchase used it up, so pass the whole export and not just the month's
rows. A bad row refuses the file, whatever its time.

## Exit codes
| Code | What it means |
|-|-|
| 1 | The file or the policy is bad, or the file doesn't have the order to explain. |
| 2 | An argument is wrong, or a file can't be read. An option that's given twice is wrong, even with the same value. |
| 3 | Some of the output was lost. |
| 4 | No correction explains one of the old routine's answers. |
| 101 | The program had to stop. If the Python's process is killed, `compare` prints no report and exits with this code. |

## What's proved
These promises are proved for any journeys, under any policy and in any period:
- **No money is lost or invented.** An order's credits add up exactly to its value, including any
  left unattributed, and none is negative.
- **Only a visit that qualifies earns.** Nothing goes to a visit after the purchase or outside its
  channel's window, to a reload, or to a visit that an earlier order of 0.01 or more used up.
- **Logging a visit twice changes nothing.** Duplicating or reordering visit records never changes
  an order's new credits. Nor does adding or removing other orders of 0.00.
- **Every change is accounted for.** A campaign's old credit plus its changes is its new credit,
  by correction or by cause, and that's what `split` gives it.
- **Double counting is kept apart from policy.** It's just the change from Duplicates and Reloads,
  and a customer with no duplicate or reload adds nothing to it.

### Where the proofs stop
- They start from the policy, the period and the journeys that were read, and stop at the numbers
  that are handed over to be printed.
- They cover runs that finish, and not one that overflows or runs out of memory. The limit on a
  file's sales is there to prevent an overflow, and that's tested.
- The very edge of a window or of the reload gap is only tested. That means a visit that's exactly
  as old as its window, a record that's exactly the gap after another, or one within a microsecond
  of either.
- Nothing is proved about the Python. Instead, each answer that it gives is checked to be what its
  known faults would give, within a cent for each record. That's a loose check on an order with
  thousands of records, where another fault could pass as Rounding.

### The smaller promises
These are proved too.
- A sale is unattributed only if no visit qualifies, and goes to unpaid visits only if no
  advertising visit does.
- Each visit that's left after rules 1 to 5 has exactly one credit, or none if rule 6 gives it 0%.
  The credits are in order of time. Each is less than a cent from its exact share, and belongs to
  the visit's own campaign or unpaid channel.
- `explain` marks one record as sharing the sale for each visit that has a credit. For every other
  record, it gives the first rule that leaves it out.
- A period has just the orders between its ends, and with neither end it has them all. Two periods
  that meet share no order and miss none.
- A comparison adds each of the period's orders once, with the customer's whole journey, and no
  other order. Each amount or change is the sum of what those orders give its line. The Total is the
  sum of the lines, and from Rounding on it equals the sales.
- Old is what the Python answered when it was given the order and all of the customer's records. If
  it credits nobody, the sale is unattributed.
- Visits at the same moment are given to the Python under names that sort in the new rules' order.
  This assumes that advertising visits have a campaign and unpaid ones don't.
- Two visits changes only orders that have exactly two records up to the purchase, and after
  Rounding an order is split among all such records. Each correction from Duplicates to Direct takes
  away just the records that its own rule names. Shares divides the sale among those that are left,
  and has changed nothing if a report leaves it out.
- An order counts as changed by a correction exactly if that changes what some line gets from it, so
  losing a share of 0.00 isn't a change.
- Changing windows or shares can't move Old, Arithmetic or Double counting, and changing the reload
  gap can't move Old or Arithmetic. This assumes that the Python always gives the same answer to the
  same question.

## What's only tested
`split`, `compare` and `explain` are tested against a separate slow model, which has its own version
of the old routine, under the defaults and under generated policies and periods. These parts have
tests and no proof:
- Reading the file, a policy and the arguments is only tested, and so is finding the order to
  explain. That includes ignoring invisible characters around a cell. It also includes refusing a
  visit whose campaign doesn't suit its channel, a value such as `12.990`, a bare CR in a policy or
  an option that's given twice.
- All that's printed is only tested. That includes that `split` has rows for just the period's
  orders, that `compare` has no line that they don't give it, and that no two lines have the same
  label.
- It's only tested that the check on the Python accepts its real answers and refuses others, and
  that an order of 0.00 changes no other order's old credits.
- So are the default numbers, the order of visits at the same moment, who gets a spare cent, making
  up journeys, and the time that a run takes.

## Speed and memory
The file is held in memory. Half a million customers (3.6 million rows) took 890 MB, with about 3
seconds to split and 15 to compare.

One very busy customer is slow to compare, since the old routine has to be given all of their
records for each order. With 10,000 records and 1,000 orders that took about 15 seconds, and twice
as many take four times as long.

For each order, `split` goes back only to the previous order of 0.01 or more, and no further than
the windows reach. So it slows down in that way only if the orders are all free and the visits are
still in their windows. It then took 2 seconds to print 5 million rows.
