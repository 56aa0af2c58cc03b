# Notes

## Rules that must always hold
1. The corrections, the upheld total and the unexplained remainder add up to the disputed amount, to
   the cent.
2. A deal that crosses a quota level is divided at that level, and each part earns its own rate.
3. A deal with two equally plausible partners stays unresolved and earns no correction, unless a
   decision settles the tie.
4. No deal is paid twice: it's in at most one pair, a decided or grown pair's lines are due exactly
   its deals' total credit, and no deal is called missing while a line that could be its partner is
   still free.
5. Corrections are made in date order, and none changes what an earlier deal earns.
6. A corrected or accepted deal earns just what the plan pays for it.
7. No correction takes away a bonus, or undoes a chargeback that's paired with no listed refund.
8. No statement line dated outside the quarter is taken off as "not on the deal list".
9. A placeholder ref gives the same report as an empty one.
10. Every decision is obeyed, or the file is refused. None is dropped, and their order changes no
    figure.
11. After the corrections, a held or upheld line earns either what it was paid or, to within a cent,
    what the plan pays for its credit.
12. A split order whose rows joined, and that was rightly paid, gets no correction.

## Other rules
- The disputed amount is the shortfall in the complaint, if it's given. Otherwise it's what the plan
  pays on the whole deal list, less what the statement paid.
- Where the files differ, the deal list is right, read by the plan's rules. So a correction can lower
  the commission, and a sale that only the statement has is taken off, unless it's held as below.
- An earlier correction can change the rate on a held or upheld line. The line keeps its credit and
  gets no correction, but the change in its rate is the earlier correction's effect.
- But such a line keeps what it was paid if that's more than a cent from what the plan pays on the
  statement's own running total. No other row's correction or figure then has an effect on it.
- A deal's credit and its commission are each rounded once, with half a cent going away from zero.
  Credits a cent apart agree for pairing, and the cent is then corrected.
- A paired deal keeps the statement's date. Within a day, the statement's lines keep their order,
  and missing deals come after them.
- A line that wasn't paid at the plan's rates is corrected, even if its credit is right.
- A deal that's dated outside the quarter counts only if it pairs by its ref or its credit, joins a
  pair, or a decision pairs or accepts it. Otherwise its value is unexplained.
- Every statement line counts, whatever its date.
- An unpaired line is held, and keeps its credit, if it's dated outside the quarter. So is one within
  31 days of a deal that's held as outside the quarter, isn't a refund and has the same or a similar
  name, unless their refs differ. One deal can hold several lines. They're shown with such deals,
  unless they're already held as unresolved or with the chargebacks and bonuses.
- A chargeback or a bonus that only the statement has stands, and is shown as unexplained. That
  chargeback's customer has no line lowered and no listed refund added either, since the same credit
  could be taken twice. Where a pair gives that customer other names or a ref, rows under any of them
  are held. So is a pair's reduction, if any of its rows in either file is under one of them.
- A chargeback that's in a tie holds its customer's reductions in the same way, even if the deal list
  has as many refunds as the statement, since nothing shows that it's listed.
- A line that pays anything with no credit is a bonus, and is never corrected. A deal that has no
  other partner is held with it, since calling the deal missing could pay it twice. That's so even if
  they share a ref, which an order's bonus may.
- A deduction with no credit is treated like a bonus. A line of two zeros can be an uncredited deal.
- A name that's inside another can be abbreviated only if it starts where the other does. Deere
  Financial and John Deere Fin are both similar to John Deere Financial, but Deere Fin isn't.
- A leading The isn't a name's first word, so Limited is part of the name in The Limited Brands.
- A ref's letters and digits may be in any script. Accents count, and a digit goes by its value.
- A row of empty cells is skipped, even if it has a placeholder for its ref.
- Every rule below about a decided pair's credit, causes and holds is also for a grown pair. A decided
  pair never grows.
- Rows that share a ref are told apart by their credits, and then by their dates.
- A row whose best remaining partner is unresolved is unresolved too.
- Each unexplained group's figure is what taking the deal list at its word would add, after all the
  corrections. So it's negative if the statement has more than the list.
- A share of 1 or less, other than 0, needs its % sign, since 0.5 might mean a half.
- A plan is refused if its levels don't rise, or its rates fall or are outside 0 to 100%.
- So that the arithmetic is exact, a contract lasts at most 1,200 months, and a file's amounts add up
  to at most 10^15, ignoring their signs.

## Other rules about decisions
- A decided pair's credit fills its lines by date, and within a day by line number. Each is due its
  stated credit or what's left, whichever is nearer zero, and the last is due all that's left.
- In a pair of more than two rows, a changed credit's cause is always "the amounts differ".
- A chargeback that may be for any row of a decided pair holds reductions under all of its rows'
  names and refs.
- A deal of no amount counts as a sale, so it can't be in a decided pair with a refund or a
  chargeback. A line of two zeros may be in any pair.
- A deal outside the quarter doesn't hold a line that it's apart from.
- An apart stops a chargeback from holding a deal only if a shared ref was all that linked them.
- An accept lifts its deals' own holds, whether for their dates or for a chargeback. But it's refused
  while an unpaired line could be the deal's payment or its chargeback, until the reviewer pairs the
  two rows or records that they're apart. Upholding the line isn't enough.
- For a sale outside the quarter, that line is a sale or a bonus that it may explain, by the 31-day
  rule above. For a held refund, it's any chargeback or deduction for its customer, even one in a tie.
  A deduction that's held with another deal counts as paired. The earliest such line is named.
- A refund that isn't held is already missing, so no deduction stops its accept.
- An accepted deal with no credit leaves UNEXPLAINED, and has no correction, since nothing changes.
- An uphold changes no other row's pairing or hold. So an upheld chargeback still holds its
  customer's reductions, and the other rows of a tie stay unresolved. A tie isn't a pair, so an
  uphold reaches only those of its rows that it names.
- An uphold's figure is worked out like an unexplained group's, in one date order with all held rows.
- A decisions file needs its header, even if it has no decisions. It has no `ref` column, so one of
  that name is ignored like any other.
- A line break in a reason is printed as a space.
- Where two decisions clash, the later line is named. A row that two upholds reach is reported only
  if the file has no other fault, since an uphold's reach depends on the pairing. The first accept
  that the pairing rules out is reported ahead of that, and after all other faults.
