// What it is for a move to crash, in terms of its job alone. These are only for claims, and know
// nothing of what the code skips or remembers. A move is named by `done`, the number before it.
import ./clamp { Clamp }
import ./inspection { Findings, Warning }
import ./job { Job }
import ./move { Move, crash_skin }
import ./tool { Solid }

// Says that a solid hits a clamp on one of a move's first `strokes`.
pub spec fn hits_clamp(solid: Solid, clamp: Clamp, move: Move, strokes: Int) -> Bool {
  any stroke in 0..min(strokes, move.stroke_count()) { clamp.is_hit_by(solid, move.stroke(stroke)) }
}

// Says that `found` is a clamp that the solid hits, or is none if it hits none.
pub spec fn is_clamp_hit(found: Int?, solid: Solid, job: Job, move: Move, strokes: Int) -> Bool {
  if found is some(index) {
    job.clamps.get(index) is some(clamp) and hits_clamp(solid, clamp, move, strokes)
  } else {
    every clamp in job.clamps { not hits_clamp(solid, clamp, move, strokes) }
  }
}

// Says that these are the findings on a move's first `strokes`.
pub spec fn are_found(found: Findings, job: Job, done: Int, strokes: Int) -> Bool {
  move = job.moves.get(done) else return false
  is_clamp_hit(found.cutter_clamp, move.tool.cutter(crash_skin), job, move, strokes)
    and is_clamp_hit(found.holder_clamp, move.tool.holder(crash_skin), job, move, strokes)
}

// What a list of warnings tells its reader.
pub spec fn told_by(warnings: [Warning]) -> Findings {
  last = warnings.last() else return Findings {}
  told = told_by(warnings[..warnings.size - 1])
  match last {
    :rapid(spot) => Findings { ..told, rapid: spot }
    :holder(spot) => Findings { ..told, holder: spot }
    :gouge(spot) => Findings { ..told, gouge: spot }
    :cutter_on_clamp(index) => Findings { ..told, cutter_clamp: index }
    :holder_on_clamp(index) => Findings { ..told, holder_clamp: index }
  }
}

// Says that a move's warnings tell of each kind of crash in any of its strokes, and of no other.
pub spec fn are_right(warnings: [Warning], job: Job, done: Int) -> Bool {
  move = job.moves.get(done) else return false
  are_found(told_by(warnings), job, done, move.stroke_count())
}
