// All that a machinist sends for one dry run.
import ./grid { Grid }

pub data Job { grid: Grid }
