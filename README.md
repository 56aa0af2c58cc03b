# Commission statement disputes

Explains a complaint that a quarter's commission is short. It pairs the salesperson's deal list with
the company's statement, corrects the discrepancies in date order, and shows each one's direct value,
its effect on later deals' rates, and whatever is still unexplained.

    stet build
    tmp/main --deals example/deals.csv --statement example/statement.csv \
      --plan example/plan.json --disputed 10,000

That prints [example/report.txt](example/report.txt), which begins:

    For 2026-10-01 to 2026-12-31, the statement paid 15,120.00.

      Direct value of corrections   6,650.00
      Effect on later deals         2,710.00
      Unexplained                     640.00
      Disputed amount              10,000.00

`--disputed` is the shortfall in the complaint. Without it, the disputed amount is what the plan pays
on the whole deal list, less what the statement paid. A negative figure is in the company's favor.
The exit code is 0 for a report, 1 for a bad file, 2 for a bad command line and 3 for lost output.

## The files
The CSV files are UTF-8, with a header row. Columns may be in any order, and others are ignored.
Dates are written as `2026-10-31`, and amounts as `1234.5`, `$1,234.50`, `-20` or `(20.00)`.

| Deal list | |
|-|-|
| `date`, `customer` | When the deal closed, and with whom. List all of the quarter's deals. |
| `amount` | The whole contract's value, over all its years and before any sharing. |
| `months` | The contract's length. Empty means 12. |
| `share` | This person's share, such as `50%`. Empty means 100%. |
| `ref` (optional) | An order number that both files use. |

| Statement | |
|-|-|
| `date`, `customer`, `ref` (optional) | As the company booked them. |
| `credit` | What was counted as this person's sales. It's negative for a chargeback, and 0 for a bonus. |
| `commission` | What was paid. |

| Plan ([example](example/plan.json)) | |
|-|-|
| `first_day`, `last_day`, `quota` | The quarter, and the quota. |
| `base_rate` | The percentage that's paid below the first level. |
| `levels` | Each has a `quota_percent`, and the `rate` that's paid on sales above it. |
| `later_years_percent` (default 0) | How much of a contract's value after its first 12 months counts. |
| `opening_sales` (default 0) | Sales before the quarter that count toward the quota. |

## How deals are paired
Rows with the same `ref` pair first, and rows with different refs never do. Then come these grounds,
best first. Among equal grounds, the nearer date wins.

| Customer name | Credit | Days apart, at most |
|-|-|-|
| the same, then similar | agrees | 92 |
| the same, then similar | fits a mistake about the share or the later years | 92 |
| the same | differs | 31 |
| unrelated | agrees | 3 |
| similar | differs | 31 |
| unrelated | fits such a mistake | 3 |

A bonus comes last of all. It pairs only with a deal that has no other partner, by its ref or by a
same or similar name within 31 days. Both are then held as unexplained, since the payment could be
that deal's commission. If it is, fill in the line's credit. If not, give the rows different refs.

An unpaired line isn't taken off if it's dated outside the quarter, or if it may be the payment for
an unpaired deal that is. It's held as unexplained, by the rule in [NOTES.md](NOTES.md).

Refs are the same if their runs of letters and of digits match in order, ignoring case and each
number's leading zeros. So SO-0071, so 71 and SO71 are one ref, while 12-3 and 1-23 differ. A row has
no ref if its letters and digits, run together, are nothing, only zeros, NA, NONE or TBD, in any case.

Names are the same if they differ only in case, accents, punctuation or a legal form such as Inc.
They're similar if one is any run of the other's whole words, its initials, a slight misspelling, or
an abbreviation of its first words that keeps one of them whole. So Lilly is similar to Eli Lilly and
Company, but Chase isn't to Purchase Partners. No rule can know every name: names such as Google and
Alphabet need a shared ref, or a fitting credit within 3 days.

The report lists every pair, for you to check. A tie stays unresolved: to settle it, or to fix a
wrong pair, give the right two rows the same `ref` and run it again.

Every deal is compared with every line. 5,000 of each take a few seconds, or up to ten seconds and
2 GB of memory if they all have the same customer and amount.

## What's proved, and what's tested
The proofs start from the rows and the plan as they were read, and stop at the findings that the
report is written from. They cover every run that finishes.

Proved about the money:
- The corrections and the unexplained remainder add up to the disputed amount, to the cent. That's
  the complaint if there is one, and otherwise what the plan pays on the deal list less what was paid.
- A deal is divided at each level that it crosses, no cent of it is lost, and each part has its
  level's rate. Its commission is what those parts earn, rounded once.
- A deal's credit follows its share and its length, and a level follows its percentage of the quota.
  Each is rounded to the nearest cent.
- Every row with a wrong credit or commission gets one correction, unless it's held as unexplained,
  and no other row does. A corrected deal earns just what the plan pays for it.
- No correction changes a bonus, or a chargeback that isn't paired with a listed refund.
- Corrections are made in date order. Each lists just the later deals whose commission it changes,
  with the amount that the plan gives, and changes no earlier deal.

Proved about pairing, given how plausible each pair is:
- Each row of either file is counted exactly once, with at most one partner.
- Every plausible pair is considered, and no other is made. A positive amount never pairs with a
  negative one, nor do different refs. A bonus ranks last, and otherwise a shared ref ranks first.
- A pair is chosen if it's more plausible than all of its rivals.
- A deal with two equally plausible partners is unresolved, and neither it nor they get a correction,
  unless a strictly more plausible pair has taken it or one of them. The same goes for a line.
- A deal is called missing only if every line that it could be went to another deal, and a line is
  taken off only if every deal that it could be went to another line.
- An unpaired deal outside the quarter is held, and so is an unpaired chargeback or bonus. No
  correction lowers the credit of a customer who has an unpaired chargeback.
- No line dated outside the quarter is taken off, nor is one that may be explained by a deal that's
  held as outside it and isn't a refund. No other line is held for that reason.
- Within a day, the statement's lines keep their order, and missing deals come after them.

Only tested:
- Judging how plausible a pair is from its names, credits and dates, which refs are the same, and
  which are placeholders. That includes deciding whether a chargeback is for the same customer, under
  either file's name, and whether a deal outside the quarter is close enough in name, ref and date to
  explain a line.
- Reading the files and the command line, and accepting every valid plan. The proofs about ties and
  the order within a day rely on the rows' line numbers rising, which is part of this.
- The report's text: that it prints the findings' figures and they still add up, the reason that it
  gives for a correction, and the lines that it offers for an unresolved deal.
- How the unexplained remainder is split among the kinds of held rows. Their total is proved.
- That the largest allowed amounts don't overflow. Arithmetic is checked as the program runs, so an
  overflow would stop it, and wouldn't give a wrong figure.
