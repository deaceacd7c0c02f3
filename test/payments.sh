#!/bin/sh
# Records a payment for each of 99,999 poets, and runs every command on the file.
set -eu

# Each command takes a second or two of CPU. Going through the poets for each payment would take
# minutes.
ulimit -t 25

# Writes a case in which the winner is disqualified, and each other poet is owed 1 and gets a
# payment with these fields. Any second argument is a payment that comes before those.
payment_to_everyone() {
  awk -v fields="$1" -v first="${2:+$2,}" 'BEGIN {
    poets = 100000
    printf "{\"competition\": {\"rounds\": [{\"name\": \"Heat\", \"prizes\": ["
    for (i = 0; i < poets; i++) printf "%s%d", (i ? "," : ""), poets - i
    printf "], \"entries\": ["
    for (i = 0; i < poets; i++) printf "%s{\"poet\": \"P%d\", \"score\": %d}", (i ? "," : ""), i, poets - i
    printf "]}]}, \"policy\": {\"overpayments\": \"keep\", \"later_results\": \"stand\"},"
    printf "\"appeals\": [{\"rulings\": [{\"type\": \"disqualify\", \"poet\": \"P0\", \"at_fault\": true}],"
    printf "\"payments\": [%s", first
    for (i = 1; i < poets; i++) printf "%s{\"poet\": \"P%d\", %s}", (i > 1 ? "," : ""), i, fields
    print "]}]}"
  }' > case.json
}

for payment in '"type": "paid", "round": "Heat", "amount": 1' '"type": "settled"'; do
  payment_to_everyone "$payment"
  "$PROGRAM" statement case.json > statement
  grep -q '^  Paid  *99,999.00$' statement
  grep -q '^  To pay  *0.00$' statement
  grep -q '^  To collect  *100,000.00$' statement
  [ "$(grep -c '^P[0-9]*$' statement)" = 100000 ]
done

"$PROGRAM" statement case.json --json > statement
grep -q '^    "cost_once_settled": -1.00$' statement

"$PROGRAM" statement case.json --poet P99999 > statement
grep -q '^  Heat  *1.00  *1.00  *0.00  *2.00  *2.00 ' statement

"$PROGRAM" revise case.json > report
grep -q '^  Top-ups  *99,999.00$' report

payment_to_everyone '"type": "returned", "round": "Heat", "amount": 1' '{"type": "settled"}'
"$PROGRAM" statement case.json > statement
grep -q '^  Paid  *0.00$' statement
grep -q '^  Collected  *100,000.00$' statement
grep -q '^  To pay  *99,999.00$' statement
"$PROGRAM" revise case.json | cmp - report
