block 60 40 20 0.25      # 60 by 40 by 20 mm, looked at in cells of 0.25 mm
tolerance 0.01           # a cut may go this far into the part
part box 0 0 60 40 20    # the finished part is the whole block,
part disc 20 30 4 15     # but for two 4 mm holes whose floors are 15 high
part disc 40 30 4 15
clamp 28 28 32 32 25     # two opposite corners, and its top
tool 2 flat 4 25 20      # T2 is 4 wide, and sticks out 25 from a holder that's 20 wide
use 2                    # the tool in the spindle
start 0 0 100            # where its tip is, at the machine's home
gcode 0 0 20             # the program's zero, here on top of the block
