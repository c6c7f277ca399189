// What can be wrong with a move. On their way to a client, a move's warnings take three forms:
// 1. inspection.stet adds each stroke's crashes to the move's `Findings`.
// 2. repeats.stet drops those that `quiet` hides, and packs the rest into a `Report` for the run to
//    keep.
// 3. When a client asks, report.stet unpacks that as a `Warning` for each line, and replies.stet
//    words them.
import bitset { BitSet }

// The cell where a crash is worst, and how many micrometers deep it is there.
pub data Spot { column: Int, row: Int, depth: Int }

// Of cells that are equally deep, a warning names the one with the lowest row, and then column.
pub fn Spot.outranks(self, other: Spot?) -> Bool {
  rival = other else return true
  if @depth != rival.depth {
    @depth > rival.depth
  } else {
    (@row, @column) < (rival.row, rival.column)
  }
}

// One line of a reply.
pub type Warning =
  | rapid(Spot)   // A rapid move went through metal.
  | holder(Spot)  // The holder hit the block.
  | gouge(Spot)   // The cutter went below the intended shape.
  | cutter_on_clamp(index: Int)
  | holder_on_clamp(index: Int)

// A warning without its place and depth. A move has at most one of each.
pub type Kind = rapid | holder | gouge | cutter_on_clamp(Int) | holder_on_clamp(Int)

pub spec fn Warning.kind(self) -> Kind {
  match self {
    :rapid(_) => :rapid
    :holder(_) => :holder
    :gouge(_) => :gouge
    :cutter_on_clamp(index) => :cutter_on_clamp(index)
    :holder_on_clamp(index) => :holder_on_clamp(index)
  }
}

// A move's warnings are sent in this order.
pub spec fn Warning.rank(self) -> (Int, Int) {
  match self {
    :rapid(_) => (0, 0)
    :holder(_) => (1, 0)
    :gouge(_) => (2, 0)
    :cutter_on_clamp(index) => (3, index)
    :holder_on_clamp(index) => (4, index)
  }
}

// The worst of each kind of crash in the strokes of one move, and the clamps that each part hit.
pub data Findings {
  rapid: Spot? = none,
  holder: Spot? = none,
  gouge: Spot? = none,
  cutter_clamps: BitSet = BitSet(),
  holder_clamps: BitSet = BitSet(),
}

pub spec fn Findings.has(self, warning: Warning) -> Bool {
  match warning {
    :rapid(spot) => @rapid == spot
    :holder(spot) => @holder == spot
    :gouge(spot) => @gouge == spot
    :cutter_on_clamp(index) => @cutter_clamps.has(index)
    :holder_on_clamp(index) => @holder_clamps.has(index)
  }
}

pub fn Findings.is_empty(self) -> Bool {
  @rapid is none
    and @holder is none
    and @gouge is none
    and @cutter_clamps.is_empty()
    and @holder_clamps.is_empty()
}

// Of two strokes' crashes that are equally deep, a warning names the earlier.
pub fn deeper(earlier: Spot?, later: Spot?) -> Spot? {
  if (later?.depth else 0) > (earlier?.depth else 0) { later } else { earlier }
}
