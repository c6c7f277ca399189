// What a run keeps about a move that it has checked. There may be a million of these, so a report
// holds only the warnings that are sent, and takes one bit for a clamp's.
import bitset { BitSet }
import ./findings { Findings, Spot, Warning }

// One of the fields of a Findings that has something in it.
type Entry =
  | rapid(Spot)
  | holder(Spot)
  | gouge(Spot)
  | cutter_clamps(BitSet)
  | holder_clamps(BitSet)

// `found` includes the repeats. They aren't sent, but they still keep the move from being clear.
pub type Report {
  pub readonly removed: Int,
  pub readonly found: ProofOnly<Findings>,
  pub readonly is_warned: Bool,
  entries: List<Entry>,
}
  claim @is_warned == not @found.is_empty()
  claim every j in 0..@entries.size {
    every i in 0..j { @entries[i].rank() < @entries[j].rank() }
  }

pub fn Report.new(removed: Int, found: Findings, take sent: Findings) -> Report {
  claim result.removed == removed and identical(result.found, found)
  claim every warning: Warning { result.sends(warning) == (old sent).has(warning) }

  var entries = List<Entry>()
  if sent.rapid is some(spot) { entries.push(:rapid(spot)) }
  if sent.holder is some(spot) { entries.push(:holder(spot)) }
  if sent.gouge is some(spot) { entries.push(:gouge(spot)) }
  if not sent.cutter_clamps.is_empty() { entries.push(:cutter_clamps(sent.cutter_clamps)) }
  if not sent.holder_clamps.is_empty() { entries.push(:holder_clamps(sent.holder_clamps)) }
  Report { removed, found: proof_only(found), is_warned: not found.is_empty(), entries }
}

pub spec fn Report.sends(self, warning: Warning) -> Bool {
  any entry in @entries { entry.has(warning) }
}

spec fn Entry.has(self, warning: Warning) -> Bool {
  match self {
    :rapid(spot) => warning == :rapid(spot)
    :holder(spot) => warning == :holder(spot)
    :gouge(spot) => warning == :gouge(spot)
    :cutter_clamps(clamps) => warning is :cutter_on_clamp(index) and clamps.has(index)
    :holder_clamps(clamps) => warning is :holder_on_clamp(index) and clamps.has(index)
  }
}

pub fn Report.to_send(self) -> List<Warning> {
  claim every warning: Warning { result.has(warning) == @sends(warning) }

  // None is sent twice, and clamps are in order of their numbers, the cutter's before the holder's.
  claim is_in_order(result)

  var warnings = List<Warning>()
  for entry in @entries { warnings.append(entry.warnings()) }

  warnings
}

fn Entry.warnings(self) -> List<Warning> {
  claim every warning: Warning { result.has(warning) == @has(warning) }
  claim is_in_order(result)

  match self {
    :rapid(spot) => [:rapid(spot)]
    :holder(spot) => [:holder(spot)]
    :gouge(spot) => [:gouge(spot)]
    :cutter_clamps(clamps) => clamps.list().map(index => Warning.cutter_on_clamp(index))
    :holder_clamps(clamps) => clamps.list().map(index => Warning.holder_on_clamp(index))
  }
}

spec fn Entry.rank(self) -> Int {
  match self {
    :rapid(_) => 0
    :holder(_) => 1
    :gouge(_) => 2
    :cutter_clamps(_) => 3
    :holder_clamps(_) => 4
  }
}

spec fn rank(warning: Warning) -> (Int, Int) {
  match warning {
    :rapid(_) => (0, 0)
    :holder(_) => (1, 0)
    :gouge(_) => (2, 0)
    :cutter_on_clamp(index) => (3, index)
    :holder_on_clamp(index) => (4, index)
  }
}

spec fn is_in_order(warnings: [Warning]) -> Bool {
  every j in 0..warnings.size {
    every i in 0..j { rank(warnings[i]) < rank(warnings[j]) }
  }
}

pub fn Report.count_to_send(self) -> Int {
  @entries.sum(entry => match entry {
    :rapid(_) | :holder(_) | :gouge(_) => 1
    :cutter_clamps(clamps) | :holder_clamps(clamps) => clamps.count()
  })
}

// A low guess at the memory that it takes.
pub fn Report.bytes_held(self) -> Int { 32 + 32 * @entries.size }
