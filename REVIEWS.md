# Reviews
Bugs 1 to 4 below have been fixed, except for the names Acme SE and Acme KG, and 東芝 and 株式会社東芝.
So have the accepted refund, the advice to pair with a bonus, and the upheld line's second rise.

## 2027-01-09, at 587eb1e
Every case uses example/plan.json. Deals are `date,customer,amount,months,share,ref`, and lines are
`date,customer,credit,commission,ref`.

### Bugs, worst first
**1. An order that was paid in full over two lines is paid again, if one of those lines is held.**

    deal  2026-10-20,Initech,100000,,,SO-1
    line  2026-10-21,Initech,60000,3000,SO-1
    line  2026-10-25,Initech,40000,2000,SO-1
    line  2026-12-01,Initech,-500,-25,SO-9

- Right: the corrections add nothing for SO-1. Its lines already have its 100,000 and its 5,000, and
  no deal is paid twice (NOTES.md, rule 4). They do total 0.00 without the chargeback, or with
  `pair,2,2 3`.
- Seen: "Direct value of corrections 2,000.00". The first line goes from 60,000 to 100,000, as "the
  amounts differ", while the second keeps its 40,000. So the order has 140,000 of credit, which can
  also raise later deals' rates. Unexplained is -1,975.00, under chargebacks and bonuses, and nothing
  ties it to the correction.
- The same 2,000.00 is added with no chargeback, in each of these cases:
  - The deal is on 2026-12-20, and its lines are on 2026-12-21 and 2027-01-02.
  - The reviewer says that the second line is right, by `uphold,,3`. Unexplained is then 0.00.
  - The deal is on 2026-10-05, its lines are on 2026-10-05 and 2026-10-15, there are no refs, and the
    list also has `2026-09-20,Initech,7000,,,`.

**2. Some names that README.md calls the same or similar are unrelated, so credit is wrongly taken.**

    deal  2026-09-30,Acme - West,40000,,,
    line  2026-10-10,Acme Corp - West,40000,2000,

- Right: a pair and no correction, as for Acme Inc and Acme. The names differ only in a legal form,
  and the credits agree within 92 days.
- Seen: the line is taken off as "not on the deal list", for -2,000.00, and the deal is unexplained.
- The same happens for `Acme (US)` and `Acme Inc (US)`, for `Pepsi-Co` and `PepsiCo` (punctuation
  alone), and for `The Trade Desk` and `TTD` (its initials). It also happens for `Acme` with and
  without a trailing zero-width space, U+200B, though the report shows the two alike.
- A chargeback is taken twice in the same way. The line below should be held, but is lowered to
  80,000, for -1,000.00, while the chargeback stands:

      deal  2026-10-05,Acme (US),80000,,,
      line  2026-10-05,Acme (US),100000,5000,
      line  2026-11-05,Acme Inc (US),-20000,-1000,

### For the owner to decide
Each of these follows README.md or NOTES.md, but could hurt someone.

- **An accepted refund can be taken twice** (NOTES.md's second question). Accept a refund of 30,000 on
  September 30, where the same customer has a chargeback of 28,000 on October 2. It takes 1,500.00 on
  top of the 1,400.00 already taken, with no warning. Date the refund October 1, and the two pair, so
  the accept is refused. It's also taken on top of two chargebacks that add up to it, or a deduction
  with no credit. I'd refuse it, as for a sale.
- **A small refund can undo a large chargeback.** A listed refund of 500 on November 1 pairs by name
  alone with a chargeback of 60,000 on November 20. That pays back 2,975.00, with nothing unexplained.
- **An old deal can be paid again as "only half credited".** A deal of 20,000 from July 25 pairs with
  the same customer's line of 10,000 on October 20, and doubles it. One from September 29 does so even
  if the list has that customer's deal of 10,500 on October 20, which is then added as missing.
- **A correction can repeat a manual fix.** A line that's underpaid by 1,000 is raised by 1,000, though
  that customer has a later line paying 1,000 with no credit. A line is likewise lowered on top of a
  deduction with no credit. The line with no credit is shown as unexplained.
- **A deal can be called missing while a held line may be its payment.** A deal of 40,000 on December 1
  is added in full beside the same customer's line of 38,000 on January 2, since that's 32 days.
- **An accept can change what a deal that was signed earlier earns,** since a pair goes by the
  statement's date. Accepting 40,000 on September 30 adds 900.00 to a deal of 190,000 that was signed
  on September 29 and booked on October 2.
- The refusal of an accept that may be a bonus says "pair them instead", but a pair with a bonus is
  refused too.

### What else was tried, with no bug found
- Accepts of sales, refunds, ties and bonuses, at the quarter's edges and the 31-day limit.
- 6,000 random quarters with decisions, each with and without an accept, and in both orders. In those
  that weren't refused, the printed figures added up, each corrected commission matched a separate
  calculation, and the accept changed no other row's pair or hold. None panicked.
- Odd amounts, shares, months, dates, plans and options, and the largest amounts. About 50 pairs of
  names, and control characters in names and reasons.
- Files that were cut short, doubled, piped, linked, or in other encodings and line endings.
- 5,000 rows a side, with ties, chargebacks and up to 10,000 decisions: at most 4 seconds and 1.8 GB.

## 2027-01-09, a second review, at 5ad5b15
The code is as it was for the review above, so its two bugs are still open. The plan and the columns
are the same as there.

### Bugs, worst first
**3. Two deals that were paid in full on one line are paid again, or partly taken away, if one row is
held.** This is bug 1 with the files' roles swapped, so a cure for split lines alone would miss it.

    deal  2026-10-20,Initech,60000,,,SO-1
    deal  2026-10-22,Initech,40000,,,SO-1
    line  2026-10-22,Initech,100000,5000,SO-1
    line  2026-12-01,Initech,-500,-25,SO-9

- Right: the corrections add nothing for SO-1. Its line already has its 100,000 and its 5,000, and no
  deal is paid twice (NOTES.md, rule 4). They do total 0.00 without the chargeback, or with
  `pair,2 3,2`.
- Seen: "Direct value of corrections 3,000.00". The 60,000 deal is added as "missing from the
  statement" while the line keeps its 100,000, so the order has 160,000 of credit.
- The same 3,000.00 is added with no chargeback, if the reviewer says that the line is right, by
  `uphold,,2`. Unexplained is then 0.00.
- It can also cost the salesperson. Replace the chargeback with a bonus, `2026-10-30,Initech,0,250,`.
  The corrections should again total 0.00, but are -3,000.00: the rightly paid line is cut to 40,000,
  and the 60,000 deal is held with the bonus.
- Refunds go the same way. Below, the statement rightly took back 30,000 for SO-1, so the corrections
  should total 0.00. They cut that chargeback to 10,000 and pay back 1,000.00.

      deal  2026-10-05,Initech,100000,,,SO-1
      deal  2026-11-01,Initech,-20000,,,SO-1
      deal  2026-11-03,Initech,-10000,,,SO-1
      line  2026-10-05,Initech,100000,5000,SO-1
      line  2026-11-03,Initech,-30000,-1500,SO-1
      line  2026-12-01,Initech,-500,-25,SO-9

**4. A chargeback is taken twice if the statement books its customer under a third name.**

    deal  2026-10-05,Google,10000,,,SO-1
    deal  2026-10-20,Google,80000,,,SO-2
    line  2026-10-05,Alphabet,10000,500,SO-1
    line  2026-10-20,YouTube,100000,5000,SO-2
    line  2026-11-05,Alphabet,-20000,-1000,

- Right: SO-2 is held, and there's no correction. The SO-1 pair gives the chargeback's customer two
  names, and NOTES.md says that "rows under any of them are held". SO-2's deal is under one of them.
  It is held if its line says Google or Alphabet, or if the chargeback says Google.
- Seen: SO-2's line is lowered to 80,000, for -1,000.00, while the chargeback of that same 20,000
  stands. It's the same if both pairs are recorded as decisions.

### For the owner to decide
Each of these follows README.md, NOTES.md or a claim, but could hurt someone.

- **A held or upheld line gets a later-deal effect even if it was already paid at the higher rate.**
  List 200,000 for Initech on October 5, which the statement lacks, and 50,000 for Umbrella on
  November 20, which it rightly paid 4,000 for, at 8%. The corrections total 10,000.00. Uphold
  Umbrella and they total 11,500.00, so it earns 11%, and the report says that it "was 50,000.00 at
  5%". The Upheld figure, -1,500.00, is the only sign. Two tied lines of 25,000 go the same way, with
  no decision. I'd change this one first.
- **A shared ref can pay last quarter's deal again.** A deal of 80,000 from September 20 pairs with a
  line of 5,000 on October 20 under its ref, such as an add-on, and raises it to 80,000. That adds
  3,750.00, with nothing unexplained. A deal from June 1 does the same to a line of two zeros.
- **A deal that's listed twice is paid twice, even under one ref.** List 80,000 as SO-1 on November 1
  and again on November 2, with its line on November 2. The first is added as missing, for 4,000.00,
  and nothing points out the repeat.
- **Next quarter's deal can take this quarter's line.** Acme has deals of 10,000 on December 15 and
  January 4, and a line on December 31. The line pairs with the deal that hadn't closed yet, and the
  December deal is added as missing, with nothing unexplained.
- **Last quarter's lines count toward this quarter's quota.** A line of 200,000 from August 2 is held,
  but an October deal of 80,000 is then raised from 5% to 8%, as "not paid at the plan's rates".
- **One customer's refund can halve another's chargeback.** A refund of 10,000 to Acme, shared 50%,
  pairs with Globex's chargeback of 10,000 on the next day, as "shared deal credited in full".
- **Some likely slips in the files are read with no warning:**
  - A ref of `pending` is a real ref, so its deal can't pair with SO-1. If that line is dated January 2
    for a deal of December 30, it's held, and the deal is paid again.
  - `80.000` is read as 80.00, though `12,50` is refused.
  - A plan's rate of `0.05` is 0.05%, and a `quota_percent` of `1.5` is 1.5%, though a share of `0.5`
    is refused as unclear.
  - Two ditto marks (`"`) on adjacent rows of a notes column are valid CSV for one long cell, so the
    second row's deal vanishes from the report.

Bug 2 has more cases: `Bank-of-America` and `BankofAmerica`, `Acme SE` and `Acme KG`, and `東芝` and
`株式会社東芝` are each unrelated.

### What else was tried, with no bug found
- 20,000 random quarters, some with a pair or an apart, against a separate model of the pairing and
  the holds that README.md and NOTES.md give. They had ties, refs, refunds, bonuses, shares, long
  contracts, and dates at each limit. Every pair matched. So did every hold, apart from 23 cases of
  bug 4. None panicked.
- About 80 pairs of names, with trademarks, other scripts, initials and foreign legal forms.
- Line numbers after blank lines and cells of several lines, byte order marks, unclosed quotes,
  right-to-left controls in names, and a key that's repeated in the plan.
- 5,000 rows a side with long names and 2,500 chargebacks, with no ref in common, or with 200 levels.
  One pair, uphold or accept of 5,000 rows. Each took at most 3 seconds and about 100 MB.
