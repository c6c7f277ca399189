%
O1001 (TWO HOLES)
G90 G17 G21 T2 M06
G54 G00 X20. Y30. S5000 M03
G43 Z15. H02
G99 G83 Z-5. R2. Q1. F200.
X40.
G80
G28 G91 Z0.
M30
%
