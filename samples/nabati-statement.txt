Rashid
  Round  First won  Paid  Collected      Holds   Due  Protected  Written off  To pay  To collect
  Heat   10,000.00  0.00       0.00  10,000.00  0.00       0.00         0.00    0.00   10,000.00
  Final  50,000.00  0.00       0.00  50,000.00  0.00       0.00         0.00    0.00   50,000.00
  Total                                                                         0.00   60,000.00

Mariam
  Round   First won  Paid  Collected       Holds        Due  Protected  Written off    To pay  To collect
  Heat     6,000.00  0.00       0.00    6,000.00  10,000.00       0.00         0.00  4,000.00        0.00
  Final  100,000.00  0.00       0.00  100,000.00  75,000.00  25,000.00         0.00      0.00        0.00
  Total                                                                              4,000.00        0.00

Khalid
  Round  First won  Paid  Collected      Holds        Due  Protected  Written off     To pay  To collect
  Heat    4,000.00  0.00       0.00   4,000.00   6,000.00       0.00         0.00   2,000.00        0.00
  Final  25,000.00  0.00       0.00  25,000.00  75,000.00       0.00         0.00  50,000.00        0.00
  Total                                                                            52,000.00        0.00

Shamma
  Round  First won  Paid  Collected  Holds        Due  Protected  Written off     To pay  To collect
  Heat        0.00  0.00       0.00   0.00   4,000.00       0.00         0.00   4,000.00        0.00
  Final       0.00  0.00       0.00   0.00  15,000.00       0.00         0.00  15,000.00        0.00
  Total                                                                        19,000.00        0.00

The academy's totals
  Item                     AED
  Paid                    0.00
  Collected               0.00
  Written off             0.00
  To pay             75,000.00
  To collect         60,000.00
  Certificates          750.00
  Spent so far          750.00
  Cost once settled  15,750.00
