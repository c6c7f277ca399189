# A bracket with a slot and a round pocket, and three mistakes.
block 60 40 20 0.25
part box 0 0 60 40 20
part box 0 7 60 13 16    # the slot
part disc 30 27 16 8     # the pocket
clamp 50 30 70 45 30
tool 1 flat 6 10 20
use 1
start -10 10 35
rapid -10 10 16
line 70 10 16            # move 2 cuts the slot
rapid 35 27 19           # it should have gone up first
line 35 27 12
ccw 35 27 8 30 27        # the tool is too short for this pocket
rapid 35 27 25
rapid 65 35 25           # and this isn't high enough
run
watch last
move last 2
section last 5 x 30
