// The runs that all connections share. A change works on a draft, so if it fails or panics, the
// state stays as it was and the other connections carry on.
import shared_state { SharedState, Table, Visitor }
import uuid { Uuid }
import ./job { Job }
import ./run { Run }

pub shared port Shared = SharedState<State>

pub type State { runs: Table<Uuid, Run> = Table() }

// A request that was understood but can't be met.
pub table Refusal | why: Str {
  no_such_run     | "no such run"
}

fn State.visit_tables(edit self, edit visitor: Visitor) { @runs.visit(edit visitor) }

pub fn new() -> SharedState<State> { shared_state.new(State {}, State.visit_tables) }

pub fn State.add(edit self, id: Uuid, job: Frozen<Job>) { @runs.put(id, Run(job)) }

// Returns what `f` finds out about a run.
pub fn look<R: Owned>(id: Uuid, f: pure fn(Run) -> R) -> R {
  shared_state.read(Shared, state => f(state.runs.get(id) else fail Refusal.no_such_run))
}
