# Commission statement disputes

Explains a complaint that a quarter's commission is short. It pairs the salesperson's deal list with
the company's statement, corrects the discrepancies in date order, and shows each one's direct value,
its effect on later deals' rates, and whatever is still unexplained.

    stet build
    tmp/main --deals example/deals.csv --statement example/statement.csv \
      --plan example/plan.json --disputed 10,000

That prints [example/report.txt](example/report.txt), which begins:

    For 2026-10-01 to 2026-12-31, the statement paid 15,120.00.

      Direct value of corrections   6,650.00
      Effect on later deals         2,710.00
      Unexplained                     640.00
      Disputed amount              10,000.00

`--disputed` is the shortfall in the complaint. Without it, the disputed amount is what the plan pays
on the whole deal list, less what the statement paid. A negative figure is in the company's favor.
The exit code is 0 for a report, 1 for a bad file, 2 for a bad command line and 3 for lost output.

## The files
The CSV files are UTF-8, with a header row. Columns may be in any order, and others are ignored.
Dates are written as `2026-10-31`, and amounts as `1234.5`, `$1,234.50`, `-20` or `(20.00)`.

| Deal list | |
|-|-|
| `date`, `customer` | When the deal closed, and with whom. List all of the quarter's deals. |
| `amount` | The whole contract's value, over all its years and before any sharing. |
| `months` | The contract's length. Empty means 12. |
| `share` | This person's share, such as `50%`. Empty means 100%. |
| `ref` (optional) | An order number that both files use. |

| Statement | |
|-|-|
| `date`, `customer`, `ref` (optional) | As the company booked them. |
| `credit` | What was counted as this person's sales. It's negative for a chargeback, and 0 for a bonus. |
| `commission` | What was paid. |

| Plan ([example](example/plan.json)) | |
|-|-|
| `first_day`, `last_day`, `quota` | The quarter, and the quota. |
| `base_rate` | The percentage that's paid below the first level. |
| `levels` | Each has a `quota_percent`, and the `rate` that's paid on sales above it. |
| `later_years_percent` (default 0) | How much of a contract's value after its first 12 months counts. |
| `opening_sales` (default 0) | Sales before the quarter that count toward the quota. |

## How deals are paired
Rows with the same `ref` pair first, and rows with different refs never do. Then come these grounds,
best first. Among equal grounds, the nearer date wins.

| Customer name | Credit | Days apart, at most |
|-|-|-|
| the same, then similar | agrees | 92 |
| the same, then similar | fits a mistake about the share or the later years | 92 |
| the same | differs | 31 |
| unrelated | agrees | 3 |
| similar | differs | 31 |
| unrelated | fits such a mistake | 3 |

Names are the same if they differ only in case, accents, punctuation or a legal form such as Inc.
They're similar if one is the start, an abbreviation, the initials or a slight misspelling of the
other. The report lists every pair, for you to check. A tie stays unresolved: to settle it, or to fix a
wrong pair, give the right two rows the same `ref` and run it again.

Every deal is compared with every line. 5,000 of each take about a second, or three seconds and 1 GB
of memory if they all have the same customer.

## What's proved, and what's tested
Proved, for every run that finishes:
- The corrections and the unexplained remainder add up to the disputed amount, to the cent.
- A deal is divided at each level that it crosses, no cent of it is lost, and each part has its
  level's rate.
- A deal or a line has at most one partner. A deal with two equally plausible partners is unresolved,
  unless a strictly more plausible pair has taken it or one of them.
- Pairing finds a deal missing only if every line that it could be went to another deal.
- An item that's marked unresolved gets no correction.
- Corrections follow the items' order, and each lists effects only on later items.

Only tested: how plausible each pair is, and that a clear best one is chosen; marking the items from
the pairing, and sorting them by date; the credit for shared and multiyear deals; turning a deal's
parts into a rounded commission; the size of each later effect; the disputed amount that a deal list
implies; reading the files; and that the printed figures add up too.
