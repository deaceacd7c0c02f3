#!/bin/sh
# Runs a heat of $POETS poets, with large ties and 2,000 rulings, through `revise` and `standings`.
set -eu

awk -v poets="${POETS:-100000}" 'BEGIN {
  printf "{\"competition\": {\"rounds\": [{\"name\": \"Heat\", \"prizes\": ["
  for (i = 0; i < poets; i++) printf "%s1000000000", (i ? "," : "")
  printf "], \"entries\": ["
  for (i = 0; i < poets; i++) printf "%s{\"poet\": \"P%d\", \"score\": %d}", (i ? "," : ""), i, i % 100
  printf "]}, {\"name\": \"Final\", \"prizes\": [1000], \"entries\": [{\"poet\": \"P99\", \"score\": 1}],"
  printf "\"qualifying\": {\"from\": [{\"round\": \"Heat\", \"places\": 1}],"
  printf "\"tie_at_cut\": \"all_advance\", \"compensation\": 10}}]},"
  printf "\"policy\": {\"overpayments\": \"keep\", \"later_results\": \"stand\"}, \"appeals\": [{\"rulings\": ["
  for (i = 0; i < 1000; i++) {
    last = poets - 100 * (i + 1)
    printf "%s{\"type\": \"correct_score\", \"round\": \"Heat\", \"poet\": \"P%d\", \"score\": 99},", (i ? "," : ""), last
    printf "{\"type\": \"disqualify\", \"poet\": \"P%d\", \"at_fault\": true}", last + 1
  }
  print "]}]}"
}' > case.json

# Every place has the same prize, so 1,000 poets repay theirs and 1,000 are compensated.
"$PROGRAM" revise case.json > report
grep -q '^  Compensation  *10,000.00$' report
grep -q '^  Total  *-999,999,990,000.00$' report

"$PROGRAM" standings case.json > standings
[ "$(grep -c '^  disqualified' standings)" = 1000 ]
