// The runs that all connections share. A change works on a draft, so if it fails or panics, the
// state stays as it was and the other connections carry on.
import shared_state { Queue, SharedState, Table, Tx, Visitor }
import tasks
import uuid { Uuid }
import ./job { Job }
import ./run { Run }

pub const run_added = tasks.Notify.new()
const any_run_changed = tasks.Notify.new()

pub fn run_changed(id: Uuid) -> tasks.Notify { any_run_changed.derive_from_text("{id}") }

pub shared port Shared = SharedState<State>

pub type State { runs: Table<Uuid, Run> = Table(), to_start: Queue<Uuid> = Queue() }

// A request that was understood but can't be met.
pub table Refusal | why: Str {
  no_such_run     | "no such run"
  no_such_move    | "no such move"
  outside_block   | "that is outside the block"
}

fn State.visit_tables(edit self, edit visitor: Visitor) {
  @runs.visit(edit visitor)
  @to_start.visit(edit visitor)
}

pub fn new() -> SharedState<State> { shared_state.new(State {}, State.visit_tables) }

pub fn State.add(edit self, edit tx: Tx, id: Uuid, job: Frozen<Job>) {
  @runs.put(id, Run(job))
  @to_start.push_back(id)
  tx.wake_all(run_added)
}

pub fn State.next_to_start(edit self) -> (Uuid, Frozen<Job>)? {
  id = try @to_start.pop_front()
  (id, @runs.at(id).job)
}

// Changes a run and wakes those who wait for it. It does nothing if the run is gone.
pub fn change_if_kept(id: Uuid, f: pure fn(edit Run)) {
  changed = run_changed(id)
  shared_state.change(Shared, (state, tx) => {
    edit run = state.runs.get_to_edit(id) else return
    f(edit run)
    tx.wake_all(changed)
  })
}

// Returns what `f` finds out about a run.
pub fn look<R: Owned>(id: Uuid, f: pure fn(Run) -> R) -> R {
  shared_state.read(Shared, state => f(state.runs.get(id) else fail Refusal.no_such_run))
}

// Says whether a wait for `is_ready` is over, which it also is if the run is gone.
pub fn is_wait_over(id: Uuid, is_ready: pure fn(Run) -> Bool) -> Bool {
  shared_state.read(Shared, state => is_ready(state.runs.get(id) else return true))
}
