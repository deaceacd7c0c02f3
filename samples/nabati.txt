Placings
  Round  Place                 Score     Poet
  Heat   2nd -> 1st            91.5      Mariam
  Heat   3rd -> 2nd            88        Khalid
  Heat   4th -> 3rd            84        Shamma
  Heat   5th -> 4th            79        Noura
  Heat   1st -> ineligible     94        Rashid
  Final  1st -> joint 1st      96        Mariam
  Final  3rd -> joint 1st      90 -> 96  Khalid
  Final  2nd -> not qualified  93        Rashid

Should have advanced
  Round  Poet
  Final  Shamma

No longer qualified
  Round  Poet
  Final  Rashid

Top-ups
  Round       Paid        Due        Pay  Poet
  Heat    6,000.00  10,000.00   4,000.00  Mariam
  Heat    4,000.00   6,000.00   2,000.00  Khalid
  Heat        0.00   4,000.00   4,000.00  Shamma
  Final  25,000.00  75,000.00  50,000.00  Khalid

Compensation for missed rounds
  Round  Paid        Due        Pay  Poet
  Final  0.00  15,000.00  15,000.00  Shamma

Repayments
  Round       Paid   Due      Repay  Poet
  Heat   10,000.00  0.00  10,000.00  Rashid
  Final  50,000.00  0.00  50,000.00  Rashid

Protected by the policy
  Round        Paid        Due      Keeps  Poet
  Final  100,000.00  75,000.00  25,000.00  Mariam

Prizes for places that nobody fills
  Round  Before        Now
  Final    0.00  25,000.00

Certificates
  Round  Withdraw  Issue      Poet
  Heat   2nd       1st        Mariam
  Heat   3rd       2nd        Khalid
  Heat   -         3rd        Shamma
  Heat   1st       -          Rashid
  Final  1st       joint 1st  Mariam
  Final  3rd       joint 1st  Khalid
  Final  2nd       -          Rashid

Cost to the academy
  Item                 AED
  Top-ups        60,000.00
  Compensation   15,000.00
  Certificates      750.00
  Repayments    -60,000.00
  Total          15,750.00
