block 60 40 20 0.25
part box 0 0 60 40 20
part disc 20 30 4 15
part disc 40 30 4 15
clamp 28 28 32 32 25
tool 2 flat 4 25 20
use 2
start 0 0 100
gcode 0 0 20
%
O1001 (TWO HOLES)
G90 G17 G21 T2 M06
G54 G00 X20. Y30. S5000 M03
G43 Z15. H02
G99 G83 Z-5. R2. Q1. F200.
X40.
G80
G28 G91 Z0.
M30
%
end
run
watch last
move last 5
