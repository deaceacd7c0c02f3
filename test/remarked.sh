#!/bin/sh
# Rules on every one of 150,000 entries in one appeal, as when a whole heat is marked again.
set -eu

# This takes a few seconds of CPU. Searching the entries for each ruling would take over a minute.
ulimit -t 25

# Writes a case in which each poet gets a ruling with these fields.
ruling_on_everyone() {
  awk -v fields="$1" 'BEGIN {
    poets = 150000
    name = "Mohammed bin Rashid %06d"
    printf "{\"competition\": {\"rounds\": [{\"name\": \"Heat\", \"prizes\": [150000], \"entries\": ["
    for (i = 0; i < poets; i++) printf "%s{\"poet\": \"" name "\", \"score\": %d}", (i ? "," : ""), i, i
    printf "]}]}, \"policy\": {\"overpayments\": \"repay\", \"later_results\": \"stand\"},"
    printf "\"appeals\": [{\"rulings\": ["
    for (i = 0; i < poets; i++) printf "%s{\"poet\": \"" name "\", %s}", (i ? "," : ""), i, fields
    print "]}]}"
  }' > case.json
}

# Everyone now ties, so the winner repays all but one dirham.
ruling_on_everyone '"type": "correct_score", "round": "Heat", "score": 5'
"$PROGRAM" revise case.json > report
grep -q '^  Repayments  *-149,999.00$' report

# The other rulings strike everyone out, so the winner repays it all.
for ruling in '"type": "rule_ineligible", "round": "Heat"' '"type": "disqualify"'; do
  ruling_on_everyone "$ruling"', "at_fault": true'
  "$PROGRAM" revise case.json > report
  grep -q '^  Repayments  *-150,000.00$' report
done
