// What a run keeps about a move that it has checked. There may be a million of these, so a report
// holds only the warnings that are sent, and takes one bit for a clamp's.
import bitset { BitSet }
import ./findings { Findings, Spot, Warning }
import ./memory

// One of the fields of a Findings that has something in it. Most moves have none or one, and a
// whole Findings takes several times the room.
type Packed =
  | rapid(Spot)
  | holder(Spot)
  | gouge(Spot)
  | cutter_clamps(BitSet)
  | holder_clamps(BitSet)

// `found` includes the repeats. They aren't sent, but they still keep the move from being clear.
pub type Report {
  pub readonly removed: Int,
  pub readonly found: ProofOnly<Findings>,
  pub readonly is_warned: Bool,
  fields: List<Packed>,
}
  claim @is_warned == not @found.is_empty()
  claim every j in 0..@fields.size {
    every i in 0..j { @fields[i].is_sent_before(@fields[j]) }
  }

pub fn Report.new(removed: Int, found: Findings, take sent: Findings) -> Report {
  claim result.removed == removed and identical(result.found, found)
  claim every warning: Warning { result.sends(warning) == (old sent).has(warning) }

  var fields = List<Packed>()
  if sent.rapid is some(spot) { fields.push(:rapid(spot)) }
  if sent.holder is some(spot) { fields.push(:holder(spot)) }
  if sent.gouge is some(spot) { fields.push(:gouge(spot)) }
  if not sent.cutter_clamps.is_empty() { fields.push(:cutter_clamps(sent.cutter_clamps)) }
  if not sent.holder_clamps.is_empty() { fields.push(:holder_clamps(sent.holder_clamps)) }
  Report { removed, found: proof_only(found), is_warned: not found.is_empty(), fields }
}

pub spec fn Report.sends(self, warning: Warning) -> Bool {
  any field in @fields { field.has(warning) }
}

spec fn Packed.has(self, warning: Warning) -> Bool {
  match self {
    :rapid(spot) => warning == :rapid(spot)
    :holder(spot) => warning == :holder(spot)
    :gouge(spot) => warning == :gouge(spot)
    :cutter_clamps(clamps) => warning is :cutter_on_clamp(index) and clamps.has(index)
    :holder_clamps(clamps) => warning is :holder_on_clamp(index) and clamps.has(index)
  }
}

pub fn Report.to_send(self) -> List<Warning> {
  claim every warning: Warning { result.has(warning) == @sends(warning) }

  // None is sent twice, and clamps are in order of their numbers, the cutter's before the holder's.
  claim is_in_order(result)

  var warnings = List<Warning>()
  for field in @fields { warnings.append(field.warnings()) }

  warnings
}

fn Packed.warnings(self) -> List<Warning> {
  claim every warning: Warning { result.has(warning) == @has(warning) }
  claim is_in_order(result)

  match self {
    :rapid(spot) => [:rapid(spot)]
    :holder(spot) => [:holder(spot)]
    :gouge(spot) => [:gouge(spot)]
    :cutter_clamps(clamps) => clamps.list().map(index => Warning.cutter_on_clamp(index))
    :holder_clamps(clamps) => clamps.list().map(index => Warning.holder_on_clamp(index))
  }
}

spec fn Packed.is_sent_before(self, other: Packed) -> Bool {
  every one: Warning, another: Warning {
    if @has(one) and other.has(another) { one.rank() < another.rank() }
  }
}

spec fn is_in_order(warnings: [Warning]) -> Bool {
  every j in 0..warnings.size {
    every i in 0..j { warnings[i].rank() < warnings[j].rank() }
  }
}

pub fn Report.count_to_send(self) -> Int {
  @fields.sum(field => match field {
    :rapid(_) | :holder(_) | :gouge(_) => 1
    :cutter_clamps(clamps) | :holder_clamps(clamps) => clamps.count()
  })
}

// A low guess at the memory that it takes.
pub fn Report.bytes_held(self) -> Int { memory.per_report + memory.per_packed * @fields.size }
