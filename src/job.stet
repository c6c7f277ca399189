// All that a machinist sends for one dry run.
import ./grid { Grid }
import ./move { Move }

pub data Job { grid: Grid, moves: List<Move> = [] }
