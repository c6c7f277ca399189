// The figures by which a run's memory is guessed at. They decide which jobs are refused, so a
// change to one is a change in behavior. `stet doc FILE TYPE -v` prints a type's size.
//
// A job is charged a generous guess, so that its run will fit. A run that's forgotten is credited
// with a low one, so that the room is really there.

pub const per_cell = 4  // A Height.
pub const per_row = 64  // A generous guess at a row's List, and its allocator's rounding.

// The generous guess for a move. The worst takes 384 bytes: 120 for the move, 40 for its Report,
// 160 for five Packed fields, and 64 for two sets of 256 clamps. The rest is for lists' spare room.
pub const most_per_move = 500

// The low guesses.
pub const per_move = 120   // A Move takes 112, and its line in a program 8.
pub const per_report = 32  // A Report takes 40.
pub const per_packed = 32  // That's just what a Packed takes, without its set of clamps.
