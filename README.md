# Commission statement disputes

This command helps sales operations review a complaint that a quarter's commission is short. It
pairs the salesperson's *deals* with the *lines* of the company's statement, and corrects the
discrepancies in date order. Rates rise as sales pass quota levels, so one missing deal can change
what later deals earn. The report shows each correction's own value, its effect on later deals, and
what's unexplained.

## Running it
It needs a deal list, a statement and a plan, which are described under [The files](#the-files).

    stet build
    tmp/main --deals example/deals.csv --statement example/statement.csv \
      --plan example/plan.json --disputed 10,000

That prints [example/report.txt](example/report.txt), which begins:

    For 2026-10-01 to 2026-12-31, the statement paid 15,120.00.

      Direct value of corrections   6,650.00
      Effect on later deals         2,710.00
      Unexplained                     640.00
      Disputed amount              10,000.00

`--disputed` is the shortfall in the complaint. Without it, the disputed amount is what the plan
pays on the whole deal list, less what the statement paid. A negative figure is in the company's
favor. The exit code is 0 for a report, 1 for a bad file, 2 for a bad command line and 3 for lost
output.

## Reading a report
The figures at the top add up to the disputed amount, and these sections back them up.

**CORRECTIONS** takes the deal list as right wherever the two files differ, reading it by the plan's
rules. So a correction can also lower the commission, or take off a sale that only the statement
has. *Credit* is the amount that counts as this person's sales. The example's first correction
begins:

    1. 2026-10-14 Initech: missing from the statement
       See           deal list line 3
       Credit        0.00 -> 45,000.00
       Commission    0.00 -> 2,250.00
       Earned as     45,000.00 at 5%
       Direct value  +2,250.00
       Later deals   +1,710.00
         2026-11-10 Globex Holdings LLC: +1,050.00
           was 50,000.00 at 5%
           now 15,000.00 at 5% + 35,000.00 at 8%

Initech earns 2,250.00 itself. It also lifts later deals into higher rates, which adds 1,710.00.

**UNEXPLAINED** lists the rows that are *held*. A row is held when the files don't show which of
them is right, so it gets no correction. Each heading's figure is what taking the deal list at its
word would add, after all the corrections. Any gap between the complaint and the deal list comes
last. There are three reasons for a hold:
- The row is *unresolved*, because it's in a *tie*. A deal has two equally plausible lines, or a
  line has two such deals, and the program won't guess.
- The row has no partner and is dated outside the quarter, or is a line that may have paid such a
  deal.
- The row is a *chargeback* (a line with negative credit) that the deal list has no *refund* (a
  negative deal) for, or a *bonus* (a payment with no credit). A *deduction* (a negative payment
  with no credit) is treated like a bonus. So that nothing is counted twice, a chargeback also holds
  any reduction of its customer's credit, and a bonus holds a deal that it may have paid.

**DECISIONS** appears if you've recorded any, as below.

**PAIRS** lists each deal with the line that was taken to be the same sale. Check it, since a wrong
pair makes a wrong correction. If one file has an order in several parts, each part has a row here.

## Recording decisions
A reviewer learns things that the files don't show. `--decisions PATH` reads them from a third CSV
file, so that the evidence needn't be edited. In the example, Umbrella is in a tie and Stark looks
half credited. [example/decisions.csv](example/decisions.csv) settles both:

    decision,deals,lines,reason
    pair,6,5,The east office signed this order
    uphold,,6,A second order that was left off the list
    uphold,7,,Shared with the west region

    tmp/main --deals example/deals.csv --statement example/statement.csv \
      --plan example/plan.json --decisions example/decisions.csv

That prints [example/settled.txt](example/settled.txt), which leaves nothing unexplained:

      Direct value of corrections  4,250.00
      Effect on later deals        2,710.00
      Upheld as stated               960.00
      Unexplained                      0.00
      Disputed amount              7,920.00

`deals` and `lines` have the line numbers that the report prints, separated by spaces. Its DECISIONS
section spells out the rows under each decision, so check it after either file changes:

    Line 4, uphold, +2,400.00: Shared with the west region
      2026-12-03 Stark Mfg (deal list line 7): listed 40,000.00
      2026-12-03 Stark Manufacturing Co (statement line 7): credited 20,000.00, paid 1,600.00

| Decision, in any case | |
|-|-|
| `pair` | One deal and one or more lines, or several deals and one line, are the same sale, whatever their names, refs, credits and dates. The deals' credit fills the lines in date order. Each is due its stated credit or what's left, whichever is nearer zero, and the last is due all that's left. Each is then corrected or held like any paired line. |
| `apart` | None of these deals is any of these lines, as if their refs differed. They may still pair with other rows. |
| `uphold` | The statement is right about these rows, and about every row of their pairs. They get no correction and aren't unexplained, though an earlier correction can change the rate on a line that was paid by the plan. Its figure is what taking the deal list at its word would add. |
| `accept` | These deals are owed this quarter, as in `accept,2,,The manager moved it into this quarter`. It names no lines, and applies after pairing. Each deal, even a refund, leaves UNEXPLAINED and is corrected as missing from the statement, on its own date. If it's already missing, this only records the reason. No other row's pairing or hold changes. |

A decisions file that can't be obeyed is [refused](#when-decisions-are-refused).

## Known limits
The program can't know which rows are really one sale, so it can still pay a sale twice, or take it
back twice. **A decision can mend each of these:**

| What can happen | What to record |
|-|-|
| Chargebacks that share a listed refund's ref join its pair, even if that pays one back. | An `apart` keeps the extra chargeback standing. |
| Parts of an order that are equally near in date tie, and stay unresolved. | A `pair` joins them. |
| Other parts that [don't join](#split-orders) are corrected one by one. If one is held, the order can be paid twice. | A `pair` joins them. |
| One customer's names can look unrelated, as do Google and Alphabet, Acme SE and Acme KG, or 東芝 and 株式会社東芝. Its rows may not pair, and its chargeback can be taken again as a reduction. | A `pair` joins the rows, and an `uphold` stops the reduction. |
| A deal is called missing though a held line may be its payment, if their credits differ and they're over 31 days apart. | A `pair` joins them. |
| Next quarter's deal can take this quarter's line if it's nearer in date, leaving the right deal missing. | A `pair` gives the line to the right deal. |
| An earlier quarter's deal can pair with a new line, by a shared ref or as "only half credited", and be paid again. | An `apart` parts them. Then `uphold` the line if it has no deal of its own. |
| A small refund can pair with a large chargeback by name alone, and undo most of it. | An `apart` keeps the chargeback standing. |
| Different customers' rows pair if their credits fit within 3 days, so one's shared refund can halve another's chargeback. | An `apart` parts them. |
| A deal that's listed twice, on different days, can be paid twice, even under one ref. | An `uphold` of the extra row stops that. |
| A correction can repeat a fix that was made by hand, as a later bonus or deduction. | An `uphold` of the first line stops that. |

**No decision mends these:**
- Every line counts toward this quarter's quota, even one from last quarter that's held or upheld.
  That can raise later deals' rates. To leave such a line out, remove it from the statement.
- A pair goes by the statement's date. So an accepted deal can change what another earns that was
  signed before it, but booked after it.
- Some likely slips are read with no warning, and need fixing in the file. A ref of `pending` is a
  real ref, which keeps its row from any other ref unless a `pair` joins them. `80.000` is 80.00. In
  a plan, a rate of `0.05` is 0.05%, and a `quota_percent` of `1.5` is 1.5%. Ditto marks (`"`) on
  two adjacent rows make one long CSV cell, which hides the second row.
- Every deal is compared with every line. 5,000 of each take a few seconds, or up to ten seconds and
  2 GB of memory if they all have the same customer and amount. A split order can double the time.

## What's proved, and what's only tested
The proofs cover every run that finishes, from the rows as they were read to the figures that the
report is written from. They take as given how plausible each pair is, and which names are alike.

These are proved:
- The corrections, the upheld total and the unexplained remainder add up to the disputed amount, to
  the cent.
- A deal's credit follows its share and its length. It's divided at each quota level that it
  crosses, and each part earns its level's rate.
- Every row with a wrong credit or commission gets one correction, unless it's held or upheld, and
  no other row does. It then earns just what the plan pays. Corrections go in date order, and each
  lists just the later deals that it changes, and changes no earlier one.
- A held or upheld line ends up earning either what it was paid or, within a cent, what the plan
  pays.
- Each row is counted once. A pair's lines are due exactly its deals' total credit, and if they have
  that and were paid at the plan's rates, they get no correction.
- Among the rows that are in no decided pair or joined split order, a pair is chosen if it's more
  plausible than all its rivals. Rows in a tie get no correction. A deal is called missing, or a
  line taken off, only if each of its plausible partners went to another row, or is apart from it.
- No correction is made to a bonus, or to a chargeback that's paired with no listed refund. No
  unpaired line is taken off if it's dated outside the quarter, or is found to fit a sale that's
  held as outside.
- If a customer is found to have an unpaired chargeback, no correction lowers that customer's
  credit, except an accepted refund.
- Every decision is obeyed, or the file is refused. An accept is refused if its deal is in a pair or
  a tie, or is held and an unpaired line is found that it could repeat.

That no row joins two split orders is checked on every run. So is the arithmetic, so an overflow
would stop the program, and wouldn't give a wrong figure.

These are only tested:
- How plausible a pair is, which names and refs match, and so which customers and lines are "found"
  above.
- Which parts of a split order join, and that their joining changes no other pair or tie but a
  bonus's.
- Reading the files and the command line. The proofs rely on this to give each row its own line
  number, and each decision the rows that it names.
- That a malformed file is refused with the right message, that no valid one is, and that the
  largest allowed amounts don't overflow.
- That the decisions' order changes no figure, and that an uphold changes no other row's hold.
- The report's text, including each correction's cause, and how it divides the unexplained and
  upheld totals among their headings.

## The files
The CSV files are UTF-8, with a header row. Columns may be in any order, and others are ignored.
Dates are written as `2026-10-31`, and amounts as `1234.5`, `$1,234.50`, `-20` or `(20.00)`.

| Deal list | |
|-|-|
| `date`, `customer` | When the deal closed, and with whom. List all of the quarter's deals. |
| `amount` | The whole contract's value, over all its years and before any sharing. |
| `months` | The contract's length. Empty means 12. |
| `share` | This person's share, such as `50%`. Empty means 100%. |
| `ref` (optional) | An order number that both files use. |

| Statement | |
|-|-|
| `date`, `customer`, `ref` (optional) | As the company booked them. |
| `credit` | What was counted as this person's sales. It's negative for a chargeback, and 0 for a bonus. |
| `commission` | What was paid. |

| Plan ([example](example/plan.json)) | |
|-|-|
| `first_day`, `last_day`, `quota` | The quarter, and the quota. |
| `base_rate` | The percentage that's paid below the first level. |
| `levels` | Each has a `quota_percent`, and the `rate` that's paid on sales above it. |
| `later_years_percent` (default 0) | How much of a contract's value after its first 12 months counts. |
| `opening_sales` (default 0) | Sales before the quarter that count toward the quota. |

## How deals are paired
Rows with the same `ref` pair first, and rows with different refs never do. Then come these grounds,
best first. Among equal grounds, the nearer date wins.

| Customer name | Credit | Days apart, at most |
|-|-|-|
| the same, then similar | agrees | 92 |
| the same, then similar | fits a mistake about the share or the later years | 92 |
| the same | differs | 31 |
| unrelated | agrees | 3 |
| similar | differs | 31 |
| unrelated | fits such a mistake | 3 |

A bonus comes last of all. It pairs only with a deal that has no other partner, by its ref or by a
same or similar name within 31 days. Both are then held, even if they share a ref, since the payment
could be that deal's commission. If it is, fill in the line's credit. If not, record that they're
apart.

To settle a tie or fix a wrong pair, record a decision, or give the right two rows the same `ref`.

### Refs and names
Refs are the same if their runs of letters and of digits match in order, ignoring case and each
number's leading zeros. So SO-0071, so 71 and SO71 are one ref, while 12-3 and 1-23 differ. A row
has no ref if its letters and digits, run together, are nothing, only zeros, NA, NONE or TBD, in any
case.

Names are the same if they differ only in case, accents, punctuation, spacing, invisible characters,
the words The, And and Of, or a legal form that's anywhere after the first word. The legal forms are
AB, AG, BV, Co, Company, Corp, Corporation, GmbH, Inc, Incorporated, Limited, LLC, LLP, LP, Ltd, NV,
PLC, Pte, Pty, SA, SARL and SRL.

Names are similar if one is any run of the other's whole words, its initials, a slight misspelling,
or an abbreviation of its first words that keeps one of them whole. So Lilly is similar to Eli Lilly
and Company, and TTD to The Trade Desk, but Chase isn't to Purchase Partners.

### Split orders
One file may have an order in several parts. So where a pair's credits don't agree, the file whose
credit is nearer zero is searched for rows that could have paired with the pair's other row, but are
in no pair or tie and aren't bonuses.
- If the credits agree with all of them added, they all join the pair.
- Otherwise, those that share that other row's ref join it, except deals dated outside the quarter.
- If two pairs would take the same row, neither takes any.

A pair that rows have joined is a *grown pair*. It's treated like a decided `pair`, but isn't listed
under DECISIONS. Any other split needs a decision.

### A chargeback's customer
An unpaired chargeback holds its customer's reductions, so that no credit is taken twice: no line is
lowered or taken off, and no listed refund is added. It holds its own name and ref, and all those of
each pair that has one of them. A pair isn't lowered if any of its rows, in either file, is under a
held name or ref. The links are followed no further: if Google pairs with both Alphabet and YouTube,
a chargeback for Alphabet holds both pairs, but not another line for YouTube.

## When decisions are refused
The file is refused, with the line that's at fault, for:
- an unknown decision, or an empty reason;
- a number that isn't a row of that file, or is repeated in its cell;
- a pair or an apart that lacks a deal or a line, or an uphold that names nothing;
- an accept that names no deal, names a line, or shares a deal with another accept, a pair or an
  uphold;
- an accept of a deal that was paired automatically, joined a pair, is in a tie, or is a sale
  outside the quarter that may explain an unpaired sale or bonus. That could pay the deal twice, so
  the message names the statement's line. If it's another sale, record that the two are apart;
- an accept of a held refund while its customer has an unpaired chargeback, or an unpaired deduction
  with no credit, on any date. The customer is found as for a chargeback's hold, and the message
  names the line. A line doesn't count if it's apart from the refund or their refs differ;
- a pair with several rows on both sides, or with a bonus, or that joins a sale to a refund or a
  chargeback;
- a row in two pairs, a row that two upholds reach, or a deal and a line that are both paired and
  apart.

## Working on the code
[NOTES.md](NOTES.md) has the rules that must always hold, and the finer ones that this page leaves
out. A change has to pass `stet prove --thorough` and `stet test --thorough --scripts`.

Start at `explain` in src/disputes.stet. A run goes through these modules of src/, in order:

| Step | Modules |
|-|-|
| Read the files | sheets, plans, decisions |
| Pair the rows. A `Group` is a decided or grown pair | matching, with evidence, names, pairing, splits and groups |
| Put them in date order, as `Item`s | timeline, with items and portions |
| Decide which are held | holds, with customers |
| Apply the accepts and upholds | accepts, with rivals, and upholds |
| Make the corrections | disputes, with ledgers and rates |
| Write the report | report |

Each module's tests are beside it, and share the setup in src/samples.tests. src/cases/ checks whole
reports, and src/reviews.tests compares random quarters with the models in src/models/. test/run.sh
runs the built program on this page's examples and on large quarters.
