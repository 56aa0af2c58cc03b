For 2026-10-01 to 2026-12-31, the statement paid 15,120.00.

  Direct value of corrections  4,250.00
  Effect on later deals        2,710.00
  Upheld as stated               960.00
  Unexplained                      0.00
  Disputed amount              7,920.00

CORRECTIONS, each starting from the ones before it

1. 2026-10-14 Initech: missing from the statement
   See           deal list line 3
   Credit        0.00 -> 45,000.00
   Commission    0.00 -> 2,250.00
   Earned as     45,000.00 at 5%
   Direct value  +2,250.00
   Later deals   +1,710.00
     2026-11-10 Globex Holdings LLC: +1,050.00
       was 50,000.00 at 5%
       now 15,000.00 at 5% + 35,000.00 at 8%
     2026-11-19 Umbrella East: +300.00
       was 10,000.00 at 5% + 2,000.00 at 8%
       now 12,000.00 at 8%
     2026-12-21 Alphabet Inc: +360.00
       was 30,000.00 at 8%
       now 21,000.00 at 8% + 9,000.00 at 12%

2. 2026-11-10 Globex Holdings LLC: later years not credited
   See           deal list line 5, statement line 4
   Credit        50,000.00 -> 75,000.00
   Commission    3,550.00 -> 5,550.00
   Earned as     15,000.00 at 5% + 60,000.00 at 8%
   Direct value  +2,000.00
   Later deals   +1,000.00
     2026-12-03 Stark Manufacturing Co: +160.00
       was 20,000.00 at 8%
       now 16,000.00 at 8% + 4,000.00 at 12%
     2026-12-21 Alphabet Inc: +840.00
       was 21,000.00 at 8% + 9,000.00 at 12%
       now 30,000.00 at 12%

DECISIONS

Line 2, pair: The east office signed this order
  2026-11-20 Umbrella (deal list line 6): listed 12,000.00
  2026-11-19 Umbrella East (statement line 5): credited 12,000.00, paid 660.00

Line 3, uphold, -1,440.00: A second order that was left off the list
  2026-11-21 Umbrella West (statement line 6): credited 12,000.00, paid 960.00

Line 4, uphold, +2,400.00: Shared with the west region
  2026-12-03 Stark Mfg (deal list line 7): listed 40,000.00
  2026-12-03 Stark Manufacturing Co (statement line 7): credited 20,000.00, paid 1,600.00

PAIRS

  Line  Deal list  Date        Line  Statement                        Date
     2  Acme       2026-10-05     2  ACME Corporation, Inc.           2026-10-06
     4  IBM        2026-10-27     3  International Business Machines  2026-10-28
     5  Globex     2026-11-09     4  Globex Holdings LLC              2026-11-10
     6  Umbrella   2026-11-20     5  Umbrella East                    2026-11-19
     7  Stark Mfg  2026-12-03     7  Stark Manufacturing Co           2026-12-03
     8  Google     2026-12-18     8  Alphabet Inc                     2026-12-21
