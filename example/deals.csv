date,customer,amount,months,share,ref
2026-10-05,Acme,80000,,,
2026-10-14,Initech,45000,,,
2026-10-27,IBM,120000,,50%,
2026-11-09,Globex,150000,36,,
2026-11-20,Umbrella,12000,,,
2026-12-03,Stark Mfg,40000,,,
2026-12-18,Google,30000,,,SO-1187
