# Notes

## Rules that must always hold
1. The corrections, the upheld total and the unexplained remainder add up to the disputed amount, to
   the cent.
2. A deal that crosses a quota level is divided at that level, and each part earns its own rate.
3. A deal with two equally plausible partners stays unresolved and earns no correction, unless a
   decision settles the tie.
4. No deal is paid twice: it's in at most one pair, a decided or grown pair's lines are due exactly
   its deals' total credit, and no deal is called missing while a line that could be its partner is
   still free.
5. Corrections are made in date order, and none changes what an earlier deal earns.
6. A corrected or accepted deal earns just what the plan pays for it.
7. No correction takes away a bonus, or undoes a chargeback that's paired with no listed refund.
8. No statement line dated outside the quarter is taken off as "not on the deal list".
9. A placeholder ref gives the same report as an empty one.
10. Every decision is obeyed, or the file is refused. None is dropped, and their order changes no
    figure.
11. After the corrections, a held or upheld line earns either what it was paid or, to within a cent,
    what the plan pays for its credit.
12. A split order whose rows joined, and that was rightly paid, gets no correction.

## Other rules
These are the ones that neither SPEC.md nor README.md gives.

### Reading the files
- A row of empty cells is skipped, even if it has a placeholder for its ref.
- A share of 1 or less, other than 0, needs its % sign, since 0.5 might mean a half.
- A plan is refused if its levels don't rise, or its rates fall or are outside 0 to 100%.
- So that the arithmetic is exact, a contract lasts at most 1,200 months, and a file's amounts add
  up to at most 10^15, ignoring their signs.
- A decisions file needs its header, even if it has no decisions. A `ref` column in it is ignored.

### Pairing
- A name that's inside another can be abbreviated only if it starts where the other does, so Deere
  Fin isn't similar to John Deere Financial.
- A leading The isn't a name's first word, so Limited is part of the name in The Limited Brands.
- A ref's letters and digits may be in any script. Accents count, and a digit goes by its value.
- Rows that share a ref are told apart by their credits, and then by their dates.
- Credits a cent apart agree, and the cent is then corrected.
- A row whose best remaining partner is unresolved is unresolved too.
- A deal outside the quarter pairs automatically only by its ref or its credit, or by joining a
  pair.
- A sale never pairs with a chargeback, nor a refund with a sale. A deal of no amount is a sale, and
  a line of two zeros may be in any pair.
- A decided pair never grows.

### Holds
- A sale that's held as outside the quarter holds each unpaired line within 31 days that has the
  same or a similar name, unless their refs differ or they're apart. These are the lines it "may
  explain".
- A line that's unresolved, or held with the chargebacks and bonuses, is shown there even if it
  could also be held for the quarter's dates. An unpaired line of two zeros is held with the
  bonuses.
- A chargeback in a tie counts as unpaired, both for holds and for accepts, even if the deal list
  has as many refunds as the statement.
- An apart stops a chargeback from holding a deal only if a shared ref was all that linked them.

### Corrections
- A deal's credit, its commission and each quota level are rounded once, with half a cent going away
  from zero.
- Within a day, the statement's lines go by their line numbers, both in filling a pair and in being
  corrected. Missing deals come after them.
- A held or upheld line keeps what it was paid if that's more than a cent from what the plan pays on
  the statement's own running total, and no other row's correction or figure has an effect on it.
  Otherwise, a change in its rate is the earlier correction's effect.
- In a pair of more than two rows, a changed credit's cause is always "the amounts differ".
- The figures for held rows and for upholds are worked out together, in one date order.

### Decisions
- An uphold changes no other row's pairing or hold, and an upheld line still stops an accept. A tie
  isn't a pair, so an uphold reaches only those of its rows that it names.
- A deduction that's held with another deal counts as paired, so it doesn't stop a refund's accept.
- A refused accept names the most plausible line of its deal's tie, or else the earliest that stops
  it.
- An accepted deal with no credit leaves UNEXPLAINED, and has no correction, since nothing changes.
- A line break in a reason is printed as a space.
- Where two decisions clash, the later line is named. Faults that depend on the pairing are reported
  only if there's no other: the first accept that it rules out, or else a row that two upholds
  reach.
