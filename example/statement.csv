date,customer,credit,commission,ref
2026-10-06,"ACME Corporation, Inc.","80,000.00","4,000.00",SO-1012
2026-10-28,International Business Machines,"60,000.00","3,000.00",SO-1055
2026-11-10,Globex Holdings LLC,"50,000.00","2,500.00",SO-1090
2026-11-19,Umbrella East,"12,000.00",660.00,SO-1121
2026-11-21,Umbrella West,"12,000.00",960.00,SO-1126
2026-12-03,Stark Manufacturing Co,"20,000.00","1,600.00",SO-1150
2026-12-21,Alphabet Inc,"30,000.00","2,400.00",SO-1187
