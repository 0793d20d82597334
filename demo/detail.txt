Customer  Billed  Rebuilt  Credit  Shortfall
Acme       10.00     5.00    5.00       0.00
  Design   10.00     5.00    5.00
  Sales     0.00     0.00    0.00
Birch      30.00    16.50   13.50       0.00
  Legal    30.00    16.50   13.50

Group  Kind   From        Brought  Allowance  Used  Expired  Carried  Extra  Charge
north  black  2026-01-01        0       1000   550        0      450      0    0.00
north  black  2026-02-01      450          0     0        0      450      0    0.00
north  black  2026-03-01      450          0     0        0      450      0    0.00
north  color  2026-01-01        0        300   250        0       50      0    0.00
north  color  2026-02-01       50        100   200        0        0     50    5.00
north  color  2026-03-01        0          0     0        0        0      0    0.00
south  black  2026-01-01        0          0     0        0        0      0    0.00
south  black  2026-02-01        0       1000  1100        0        0    100    1.00
south  black  2026-03-01        0       1000  1050        0        0     50    0.50
south  color  2026-01-01        0          0     0        0        0      0    0.00
south  color  2026-02-01        0        200   300        0        0    100   10.00
south  color  2026-03-01        0        200   250        0        0     50    5.00

Machine  Last read   Black  Color  Reclassified
A        2026-03-16   2200    600           200
B        2026-04-01    500    100             0
C        2026-03-01      0    300             0
