# Notes

## Open questions
SPEC.md doesn't settle these. Each says what the program does today.

- **What is the disputed amount?** The shortfall in the complaint, if it's given. Otherwise it's
  what the plan pays on the whole deal list, less what the statement paid.
- **Which side is right when they differ?** The deal list, read by the plan's rules. So a
  correction can lower the commission, and a sale that only the statement has is taken off.
- **Can an earlier correction change the rate on an unresolved statement line?** Yes. The line keeps
  its credit and gets no correction, but the change in its rate is the earlier correction's effect.

## Rules that must always hold
1. The listed effects and the unexplained remainder add up to the disputed amount, to the cent.
2. A deal that crosses a quota level is divided at that level, and each part earns its own rate.
3. A deal with two equally plausible partners stays unresolved and earns no correction.
4. No deal is paid twice: it has at most one partner, and it isn't called missing while a statement
   line that could be its partner is still free.
5. Corrections are made in date order, and none changes what an earlier deal earns.
6. A corrected deal earns just what the plan pays for it.
