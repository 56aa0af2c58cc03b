# Reviews

## 2027-01-09, at 587eb1e
Every case uses example/plan.json. Deals are `date,customer,amount,months,share,ref`, and lines are
`date,customer,credit,commission,ref`.

### Bugs, worst first
**1. An order that was paid in full over two lines is paid again, if one of those lines is held.**

    deal  2026-10-20,Initech,100000,,,SO-1
    line  2026-10-21,Initech,60000,3000,SO-1
    line  2026-10-25,Initech,40000,2000,SO-1
    line  2026-12-01,Initech,-500,-25,SO-9

- Right: the corrections add nothing for SO-1. Its lines already have its 100,000 and its 5,000, and
  no deal is paid twice (NOTES.md, rule 4). They do total 0.00 without the chargeback, or with
  `pair,2,2 3`.
- Seen: "Direct value of corrections 2,000.00". The first line goes from 60,000 to 100,000, as "the
  amounts differ", while the second keeps its 40,000. So the order has 140,000 of credit, which can
  also raise later deals' rates. Unexplained is -1,975.00, under chargebacks and bonuses, and nothing
  ties it to the correction.
- The same 2,000.00 is added with no chargeback, in each of these cases:
  - The deal is on 2026-12-20, and its lines are on 2026-12-21 and 2027-01-02.
  - The reviewer says that the second line is right, by `uphold,,3`. Unexplained is then 0.00.
  - The deal is on 2026-10-05, its lines are on 2026-10-05 and 2026-10-15, there are no refs, and the
    list also has `2026-09-20,Initech,7000,,,`.

**2. Some names that README.md calls the same or similar are unrelated, so credit is wrongly taken.**

    deal  2026-09-30,Acme - West,40000,,,
    line  2026-10-10,Acme Corp - West,40000,2000,

- Right: a pair and no correction, as for Acme Inc and Acme. The names differ only in a legal form,
  and the credits agree within 92 days.
- Seen: the line is taken off as "not on the deal list", for -2,000.00, and the deal is unexplained.
- The same happens for `Acme (US)` and `Acme Inc (US)`, for `Pepsi-Co` and `PepsiCo` (punctuation
  alone), and for `The Trade Desk` and `TTD` (its initials). It also happens for `Acme` with and
  without a trailing zero-width space, U+200B, though the report shows the two alike.
- A chargeback is taken twice in the same way. The line below should be held, but is lowered to
  80,000, for -1,000.00, while the chargeback stands:

      deal  2026-10-05,Acme (US),80000,,,
      line  2026-10-05,Acme (US),100000,5000,
      line  2026-11-05,Acme Inc (US),-20000,-1000,

### For the owner to decide
Each of these follows README.md or NOTES.md, but could hurt someone.

- **An accepted refund can be taken twice** (NOTES.md's second question). Accept a refund of 30,000 on
  September 30, where the same customer has a chargeback of 28,000 on October 2. It takes 1,500.00 on
  top of the 1,400.00 already taken, with no warning. Date the refund October 1, and the two pair, so
  the accept is refused. It's also taken on top of two chargebacks that add up to it, or a deduction
  with no credit. I'd refuse it, as for a sale.
- **A small refund can undo a large chargeback.** A listed refund of 500 on November 1 pairs by name
  alone with a chargeback of 60,000 on November 20. That pays back 2,975.00, with nothing unexplained.
- **An old deal can be paid again as "only half credited".** A deal of 20,000 from July 25 pairs with
  the same customer's line of 10,000 on October 20, and doubles it. One from September 29 does so even
  if the list has that customer's deal of 10,500 on October 20, which is then added as missing.
- **A correction can repeat a manual fix.** A line that's underpaid by 1,000 is raised by 1,000, though
  that customer has a later line paying 1,000 with no credit. A line is likewise lowered on top of a
  deduction with no credit. The line with no credit is shown as unexplained.
- **A deal can be called missing while a held line may be its payment.** A deal of 40,000 on December 1
  is added in full beside the same customer's line of 38,000 on January 2, since that's 32 days.
- **An accept can change what a deal that was signed earlier earns,** since a pair goes by the
  statement's date. Accepting 40,000 on September 30 adds 900.00 to a deal of 190,000 that was signed
  on September 29 and booked on October 2.
- The refusal of an accept that may be a bonus says "pair them instead", but a pair with a bonus is
  refused too.

### What else was tried, with no bug found
- Accepts of sales, refunds, ties and bonuses, at the quarter's edges and the 31-day limit.
- 6,000 random quarters with decisions, each with and without an accept, and in both orders. In those
  that weren't refused, the printed figures added up, each corrected commission matched a separate
  calculation, and the accept changed no other row's pair or hold. None panicked.
- Odd amounts, shares, months, dates, plans and options, and the largest amounts. About 50 pairs of
  names, and control characters in names and reasons.
- Files that were cut short, doubled, piped, linked, or in other encodings and line endings.
- 5,000 rows a side, with ties, chargebacks and up to 10,000 decisions: at most 4 seconds and 1.8 GB.
