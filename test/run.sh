#!/bin/sh
# Runs the built program, $PROGRAM, on README.md's examples, on a full disk, and on several quarters
# of thousands of rows.
set -e
example=$(dirname "$0")/../example

# Usage: dispute DEALS STATEMENT [OPTION]...
dispute() {
  deals=$1 statement=$2
  shift 2
  "$PROGRAM" --deals "$deals" --statement "$statement" --plan "$example/plan.json" "$@"
}

dispute_example() { dispute "$example/deals.csv" "$example/statement.csv" "$@"; }

# Usage: fails_with CODE MESSAGE COMMAND...
fails_with() {
  expected=$1 message=$2 code=0
  shift 2
  "$@" 2> errors || code=$?
  [ "$code" = "$expected" ]
  grep -q "$message" errors
}

dispute_example --disputed 10,000 > report
diff "$example/report.txt" report

dispute_example --decisions "$example/decisions.csv" > report
diff "$example/settled.txt" report

# A report that can't be written must not look like a success.
if [ -w /dev/full ]; then
  fails_with 3 'the report is incomplete' dispute_example > /dev/full
fi

# The list has 5,000 deals of 100.00. The statement has every other one, and pays them all at 5%.
awk 'BEGIN {
  print "date,customer,amount,months,share" > "deals.csv"
  print "date,customer,credit,commission" > "statement.csv"
  for (i = 0; i < 5000; i++) {
    date = sprintf("2026-%d-%02d", 10 + i % 3, 1 + i % 29)
    print date ",Customer " i ",100,," > "deals.csv"
    if (i % 2) print date ",CUSTOMER " i " LLC,100,5" > "statement.csv"
  }
}'
dispute deals.csv statement.csv > report

# The plan pays 10,000 + 8,000 + 24,000 on 500,000, and the statement paid 12,500.
grep -q '^  Disputed amount  *29,500.00$' report
grep -q '^  Unexplained  *0.00$' report
[ "$(grep -c 'missing from the statement' report)" = 2500 ]

# One deal is paired with half of the lines. The other rows are all apart, and the deals upheld.
awk 'BEGIN {
  for (i = 3; i <= 5001; i++) deals = deals " " i
  for (i = 2; i <= 1251; i++) { first = first " " i; second = second " " (i + 1250) }
  print "decision,deals,lines,reason"
  print "pair,2," first ",One order"
  print "apart," deals "," second ",Other customers"
  for (i = 3; i <= 5001; i++) print "uphold," i ",,Never signed"
}' > decisions.csv
dispute deals.csv statement.csv --decisions decisions.csv > report

# Only the one deal's 5.00 is left of the 12,500.00 that was paid. The statement's sales were 50,000
# past the first level, so 3% of that shows as an effect on later deals.
grep -q '^  Direct value of corrections  *-10,995.00$' report
grep -q '^  Effect on later deals  *-1,500.00$' report
grep -q '^  Upheld as stated  *41,995.00$' report
grep -q '^  Disputed amount  *29,500.00$' report
[ "$(grep -c '^Line [0-9]*, uphold, ' report)" = 4999 ]

# The missing deals move to the day before the quarter, and each is accepted.
awk -F, -v OFS=, 'NR % 2 == 0 { $1 = "2026-09-30" } 1' deals.csv > early.csv
awk 'BEGIN {
  print "decision,deals,lines,reason"
  for (i = 2; i <= 5000; i += 2) print "accept," i ",,Signed a day early"
}' > decisions.csv
dispute early.csv statement.csv --decisions decisions.csv > report

grep -q '^  Disputed amount  *29,500.00$' report
grep -q '^  Unexplained  *0.00$' report
[ "$(grep -c '2026-09-30 .*: missing from the statement' report)" = 2500 ]

# Each of 2,500 orders was paid as 60.00 and 20.00, and its second line is in January.
awk 'BEGIN {
  print "date,customer,amount,months,share,ref" > "deals.csv"
  print "date,customer,credit,commission,ref" > "statement.csv"
  for (i = 1; i <= 2500; i++) {
    print "2026-12-20,Customer " i ",80,,,SO-" i > "deals.csv"
    print "2026-12-21,Customer " i ",60,3,SO-" i > "statement.csv"
    print "2027-01-02,Customer " i ",20,1,SO-" i > "statement.csv"
  }
}'
dispute deals.csv statement.csv > report

grep -q '^There are no corrections.$' report
grep -q '^  Disputed amount  *0.00$' report
[ "$(grep -c '2026-12-20 .* Customer ' report)" = 5000 ]

# Two customers share 2,500 pairs. One has 2,500 chargebacks, and the other 2,500 accepted refunds.
awk 'BEGIN {
  print "date,customer,amount,months,share,ref" > "deals.csv"
  print "date,customer,credit,commission,ref" > "statement.csv"
  print "decision,deals,lines,reason" > "decisions.csv"
  for (i = 1; i <= 2500; i++) {
    customer = i % 2 ? "Acme" : "Globex"
    print "2026-09-01,Acme,-20,,," > "deals.csv"
    print "2026-10-05," customer ",80,,,SO-" i > "deals.csv"
    print "2026-10-05," customer ",80,4,SO-" i > "statement.csv"
    print "2026-12-30,Globex,-2,-0.10," > "statement.csv"
    print "accept," 2 * i ",,Missed last quarter" > "decisions.csv"
  }
}'
dispute deals.csv statement.csv --decisions decisions.csv > report

grep -q '^  Direct value of corrections  *-2,500.00$' report

# One chargeback for the first customer stops them.
echo '2026-12-31,Acme,-2,-0.10,' >> statement.csv
fails_with 1 'could be statement line 5002,' \
  dispute deals.csv statement.csv --decisions decisions.csv > report
