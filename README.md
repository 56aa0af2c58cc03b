# Commission statement disputes

Explains a complaint that a quarter's commission is short. It pairs the salesperson's deal list with
the company's statement, corrects the discrepancies in date order, and shows each one's direct value,
its effect on later deals' rates, and whatever is still unexplained.

    stet build
    tmp/main --deals example/deals.csv --statement example/statement.csv \
      --plan example/plan.json --disputed 10,000

That prints [example/report.txt](example/report.txt), which begins:

    For 2026-10-01 to 2026-12-31, the statement paid 15,120.00.

      Direct value of corrections   6,650.00
      Effect on later deals         2,710.00
      Unexplained                     640.00
      Disputed amount              10,000.00

`--disputed` is the shortfall in the complaint. Without it, the disputed amount is what the plan pays
on the whole deal list, less what the statement paid. A negative figure is in the company's favor.
The exit code is 0 for a report, 1 for a bad file, 2 for a bad command line and 3 for lost output.

## The files
The CSV files are UTF-8, with a header row. Columns may be in any order, and others are ignored.
Dates are written as `2026-10-31`, and amounts as `1234.5`, `$1,234.50`, `-20` or `(20.00)`.

| Deal list | |
|-|-|
| `date`, `customer` | When the deal closed, and with whom. List all of the quarter's deals. |
| `amount` | The whole contract's value, over all its years and before any sharing. |
| `months` | The contract's length. Empty means 12. |
| `share` | This person's share, such as `50%`. Empty means 100%. |
| `ref` (optional) | An order number that both files use. |

| Statement | |
|-|-|
| `date`, `customer`, `ref` (optional) | As the company booked them. |
| `credit` | What was counted as this person's sales. It's negative for a chargeback, and 0 for a bonus. |
| `commission` | What was paid. |

| Plan ([example](example/plan.json)) | |
|-|-|
| `first_day`, `last_day`, `quota` | The quarter, and the quota. |
| `base_rate` | The percentage that's paid below the first level. |
| `levels` | Each has a `quota_percent`, and the `rate` that's paid on sales above it. |
| `later_years_percent` (default 0) | How much of a contract's value after its first 12 months counts. |
| `opening_sales` (default 0) | Sales before the quarter that count toward the quota. |

## How deals are paired
Rows with the same `ref` pair first, and rows with different refs never do. Then come these grounds,
best first. Among equal grounds, the nearer date wins.

| Customer name | Credit | Days apart, at most |
|-|-|-|
| the same, then similar | agrees | 92 |
| the same, then similar | fits a mistake about the share or the later years | 92 |
| the same | differs | 31 |
| unrelated | agrees | 3 |
| similar | differs | 31 |
| unrelated | fits such a mistake | 3 |

One file may have an order in several parts. So where a pair's credits don't agree, the file whose
credit is nearer zero is searched for rows that could have paired with the pair's other row, but are
in no pair or tie and aren't bonuses.
- If the credits agree with all of them added, they all join the pair.
- Otherwise, those that share that other row's ref join it, except deals dated outside the quarter.
- If two pairs would take the same row, neither takes any.

A grown pair is treated like a decided `pair`, below, but isn't listed under DECISIONS. **Any other
split needs a decision.** Without one its parts are corrected one by one, and if one is held, the
order can be paid twice.

A bonus comes last of all. It pairs only with a deal that has no other partner, by its ref or by a
same or similar name within 31 days. Both are then held as unexplained, since the payment could be
that deal's commission. If it is, fill in the line's credit. If not, record that the two are apart.

An unpaired line isn't taken off if it's dated outside the quarter, or if it may be the payment for
an unpaired deal that is. It's held as unexplained, by the rule in [NOTES.md](NOTES.md).

An unpaired chargeback holds its customer's reductions, so that no credit is taken twice. It holds its
own name and ref, and all those of each pair that has one of them. A pair isn't lowered if any of its
rows, in either file, is under a held name or ref. The links are followed no further: if Google pairs
with both Alphabet and YouTube, a chargeback for Alphabet holds both pairs, but not another line for
YouTube.

Refs are the same if their runs of letters and of digits match in order, ignoring case and each
number's leading zeros. So SO-0071, so 71 and SO71 are one ref, while 12-3 and 1-23 differ. A row has
no ref if its letters and digits, run together, are nothing, only zeros, NA, NONE or TBD, in any case.

Names are the same if they differ only in case, accents, punctuation, spacing, invisible characters,
the words The, And and Of, or a legal form that's anywhere after the first word. The legal forms are
AB, AG, BV, Co, Company, Corp, Corporation, GmbH, Inc, Incorporated, Limited, LLC, LLP, LP, Ltd, NV,
PLC, Pte, Pty, SA, SARL and SRL.

Names are similar if one is any run of the other's whole words, its initials, a slight misspelling, or
an abbreviation of its first words that keeps one of them whole. So Lilly is similar to Eli Lilly and
Company, and TTD to The Trade Desk, but Chase isn't to Purchase Partners. No rule can know every name:
names such as Google and Alphabet need a shared ref, or a fitting credit within 3 days.

The report lists every pair, for you to check. A tie stays unresolved: to settle it, or to fix a
wrong pair, record a decision as below, or give the right two rows the same `ref`, and run it again.

Every deal is compared with every line. 5,000 of each take a few seconds, or up to ten seconds and
2 GB of memory if they all have the same customer and amount. If a pair grows, the other rows are
compared again, which can double the time.

## Recording decisions
A reviewer learns things that the files don't show. `--decisions PATH` reads them from a third CSV
file, so that the evidence needn't be edited. In the example, Umbrella is in a tie and Stark looks
half credited. [example/decisions.csv](example/decisions.csv) settles both:

    decision,deals,lines,reason
    pair,6,5,The east office signed this order
    uphold,,6,A second order that was left off the list
    uphold,7,,Shared with the west region

    tmp/main --deals example/deals.csv --statement example/statement.csv \
      --plan example/plan.json --decisions example/decisions.csv

That prints [example/settled.txt](example/settled.txt), which leaves nothing unexplained:

      Direct value of corrections  4,250.00
      Effect on later deals        2,710.00
      Upheld as stated               960.00
      Unexplained                      0.00
      Disputed amount              7,920.00

`deals` and `lines` have the line numbers that the report prints, separated by spaces. Its DECISIONS
section spells out the rows under each decision, so check it after either file changes:

    Line 4, uphold, +2,400.00: Shared with the west region
      2026-12-03 Stark Mfg (deal list line 7): listed 40,000.00
      2026-12-03 Stark Manufacturing Co (statement line 7): credited 20,000.00, paid 1,600.00

| Decision, in any case | |
|-|-|
| `pair` | One deal and one or more lines, or several deals and one line, are the same sale, whatever their names, refs, credits and dates. The deals' credit fills the lines in date order. Each is due its stated credit or what's left, whichever is nearer zero, and the last is due all that's left. Each is then corrected or held like any paired line. |
| `apart` | None of these deals is any of these lines, as if their refs differed. They may still pair with other rows. |
| `uphold` | The statement is right about these rows, and about every row of their pairs. They get no correction and aren't unexplained, though an earlier correction can change the rate on a line that was paid by the plan. Its figure is what taking the deal list at its word would add. |
| `accept` | These deals are owed this quarter, as in `accept,2,,The manager moved it into this quarter`. It names no lines, and applies after pairing. Each deal, even a refund, leaves UNEXPLAINED and is corrected as missing from the statement, on its own date. If it's already missing, this only records the reason. No other row's pairing or hold changes. |

The file is refused, with the line that's at fault, for:
- an unknown decision, or an empty reason;
- a number that isn't a row of that file, or is repeated in its cell;
- a pair or an apart that lacks a deal or a line, or an uphold that names nothing;
- an accept that names no deal, names a line, or shares a deal with another accept, a pair or an
  uphold;
- an accept of a deal that was paired automatically, joined a pair, is in a tie, or is a sale outside
  the quarter that may explain an unpaired sale or bonus. That could pay the deal twice, so the message
  names the statement's line. If it's another sale, record that the two are apart;
- an accept of a held refund while its customer has an unpaired chargeback, or an unpaired deduction
  with no credit, on any date. The customer is found as for a chargeback's hold, and the message names
  the line. A line doesn't count if it's apart from the refund or their refs differ;
- a pair with several rows on both sides, or with a bonus, or that joins a sale to a refund or a
  chargeback;
- a row in two pairs, a row that two upholds reach, or a deal and a line that are both paired and
  apart.

## Known limits
- Chargebacks that share a listed refund's ref join its pair, even if that pays one back. An `apart`
  keeps the extra chargeback standing.
- Parts of an order that are equally near in date tie, and need a `pair`.

## What's proved, and what's tested
The proofs start from the rows, the plan and the decisions as they were read, and stop at the
findings that the report is written from. They cover every run that finishes.

They don't show that no sale is paid or taken back twice, since they can't know which rows are really
one sale. That can still happen to a split order whose rows don't join, or to a customer whose names
aren't linked.

Proved about the money:
- The corrections, the upheld total and the unexplained remainder add up to the disputed amount, to
  the cent. That's the complaint if there is one, and otherwise what the plan pays on the whole deal
  list, less what was paid.
- A deal is divided at each level that it crosses, no cent of it is lost, and each part has its
  level's rate. Its commission is what those parts earn, rounded once.
- A deal's credit follows its share and its length, and a level follows its percentage of the quota.
  Each is rounded to the nearest cent.
- Every row with a wrong credit or commission gets one correction, unless it's upheld or held as
  unexplained, and no other row does. A corrected deal earns just what the plan pays for it.
- A bonus gets no correction, nor does a chargeback unless it's paired with a listed refund. An
  earlier correction can still change a chargeback's rate, and so what it costs.
- Corrections are made in date order, and a paired deal goes by the statement's date. Each lists just
  the later deals whose commission it changes, with the amount that the plan gives, and changes no
  earlier deal.
- A held or upheld line that was paid more than a cent from what the plan pays, on the statement's own
  running total, takes no effect from any correction. So after the corrections, each held or upheld
  line earns either what it was paid or, to within a cent, what the plan pays for its credit.

Proved about decisions:
- A decided pair's rows are paired with each other, and with nothing else. Its lines are filled by the
  rule above, and are due exactly its deals' total credit.
- None of an apart's deals is paired with any of its lines.
- An uphold reaches the rows that it names and the rest of their pairs, and no others. They get no
  correction, and their value is in the upheld total and not in the remainder.
- A file is refused if it has a row in two pairs, a deal and a line both paired and apart, or a row
  that two upholds reach.
- An accepted deal is neither held nor upheld. Unless it has no credit, it's corrected as missing, and
  earns just what the plan pays for it. No other row's pairing or hold changes.
- An accept is refused if it shares a deal with another accept or a pair, or with an uphold that names
  it. So is one whose deal is in an automatic pair, a grown pair or a tie, or is a sale outside the
  quarter that may explain an unpaired sale or bonus. So is one for a held refund, if an unpaired
  chargeback or deduction is found that it could repeat. Finding that line is only tested.

Proved about split orders:
- A grown pair's lines are filled like a decided pair's, and its rows are paired with nothing else.
  That no row joins two pairs is checked on every run.
- Each of its deals could have paired with each of its lines. None of its rows is a bonus, or was in a
  tie before the bonuses were paired.
- If a grown or decided pair's lines have just its deals' total credit, none gets a correction unless
  its commission differs from what the plan pays on the statement's own running total.

Proved about the rows that are in no decided or grown pair, given how plausible each pair is:
- Each row of either file is counted exactly once, with at most one partner.
- Every plausible pair is considered unless its rows are apart, and no other is made. A positive
  amount never pairs with a negative one, nor do different refs. A bonus ranks last, and otherwise a
  shared ref ranks first.
- A pair is chosen if it's more plausible than all of its rivals.
- A deal with two equally plausible partners is unresolved, and neither it nor they get a correction,
  unless a strictly more plausible pair has taken it or one of them. The same goes for a line.
- A deal is called missing only if each of its plausible lines went to another deal. A line is taken
  off only if each of its plausible deals went to another line.
- An unpaired chargeback or bonus is held. So is an unpaired deal outside the quarter, unless it's
  accepted.
- No correction lowers the credit of a row, or of a pair with any row, whose customer is found to have
  an unpaired chargeback, except an accepted refund. Finding those customers is only tested.
- An unpaired line isn't taken off if it's dated outside the quarter, or if it may be the payment for
  a sale that's held as outside it. No other line is held for that reason.
- Within a day, the statement's lines keep their order, and missing deals come after them.

Only tested:
- Judging how plausible a pair is from its names, credits and dates, which refs are the same, and
  which are placeholders. That includes finding each chargeback's customer, under either file's name,
  and whether a deal outside the quarter is close enough in name, ref and date to explain a line. It
  also includes how an apart changes those two answers.
- Which rows join a pair, and that their joining changes no other pair or tie except a bonus's.
- Reading the files and the command line, and accepting every valid plan. The proofs about ties and
  the order within a day rely on the rows' line numbers rising, which is part of this. So is finding
  the rows that a decision's numbers name, each just once, which the proofs about decisions rely on.
- The other reasons to refuse a decisions file, the line that's named, the advice that's given, and
  that no valid file is refused.
- That the decisions' order changes no figure, and that an uphold changes no other row's hold.
- The report's text: that it prints the findings' figures and they still add up, the reason that it
  gives for a correction, and the lines that it offers for an unresolved deal.
- How the unexplained remainder is split among the kinds of held rows, and the upheld total among the
  upholds. That they all add up is proved.
- That the largest allowed amounts don't overflow. Arithmetic is checked as the program runs, so an
  overflow would stop it, and wouldn't give a wrong figure.
