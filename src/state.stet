// The runs that all connections share. A change works on a draft, so if it fails or panics, the
// state stays as it was and the other connections carry on.
import runtime
import shared_state { Queue, SharedState, Table, Tx, Visitor }
import tasks
import uuid { Uuid }
import ./job { Job }
import ./run { Run }

pub const run_added = tasks.Notify.new()
const any_run_changed = tasks.Notify.new()

pub fn run_changed(id: Uuid) -> tasks.Notify { any_run_changed.derive_from_text("{id}") }

pub shared port Shared = SharedState<State>

// Each run is charged its footprint, but enough that there can't be very many runs.
const min_charge = 16 << 20
const max_charge_per_owner = 1 << 30
const max_charge = 4 << 30
const max_percent_of_memory = 70  // At 75%, the runtime begins to stop tasks.

// `owner` stands for the address that sent the job, and `serial` counts up with each run.
data Entry { run: Run, owner: u64, charge: Int, serial: Int }

pub type State {
  runs: Table<Uuid, Entry> = Table(),
  to_start: Queue<Uuid> = Queue(),
  next_serial: Int = 0,
}

// A request that was understood but can't be met.
pub table Refusal | why: Str {
  no_such_run     | "no such run"
  no_such_move    | "no such move"
  outside_block   | "that is outside the block"
  too_many_runs   | "your address has too many runs going"
  full            | "the server is full"
}

fn State.visit_tables(edit self, edit visitor: Visitor) {
  @runs.visit(edit visitor)
  @to_start.visit(edit visitor)
}

pub fn new() -> SharedState<State> { shared_state.new(State {}, State.visit_tables) }

// The bytes that runs may still take. The rest of the process's memory is left for connections.
pub fn spare_memory() -> Int {
  limit = runtime.read(:memory_limit) else return max_charge
  in_use = runtime.read(:memory_long_lived) else return max_charge
  limit / 100 * max_percent_of_memory - in_use
}

// To make room, this forgets the owner's oldest runs that have ended, but never anyone else's.
// `spare` is what spare_memory returned.
pub fn State.add(edit self, edit tx: Tx, id: Uuid, owner: u64, job: Frozen<Job>, spare: Int) {
  charge = max(job.footprint(), min_charge)
  var freed = 0
  loop {
    is_over_quota = @charged(entry => entry.owner == owner) + charge > max_charge_per_owner
    is_full = @charged(_ => true) + charge > max_charge or job.footprint() > spare + freed
    if not is_over_quota and not is_full { break }
    ended = @runs.keys_where((_, entry) => entry.owner == owner and entry.run.phase is not :running)
    oldest = ended.min_by(key => @runs.at(key).serial)
      else fail if is_over_quota { Refusal.too_many_runs } else { Refusal.full }
    freed += @runs.at(oldest).run.bytes_held()
    @forget(edit tx, oldest)
  }

  @runs.put(id, Entry { run: Run(job), owner, charge, serial: @next_serial })
  @next_serial += 1
  @to_start.push_back(id)
  tx.wake_all(run_added)
}

fn State.charged(self, counts: fn(Entry) -> Bool) -> Int {
  var total = 0
  @runs.each((_, entry) => {
    if counts(entry) { total += entry.charge }
  })

  total
}

fn State.forget(edit self, edit tx: Tx, id: Uuid) {
  @runs.remove(id)
  tx.wake_all(run_changed(id))
}

pub fn has(id: Uuid) -> Bool { shared_state.read(Shared, state => state.runs.has(id)) }

// Returns false if there was no such run.
pub fn drop(id: Uuid) -> Bool {
  shared_state.change(Shared, (state, tx) => {
    was_kept = state.runs.has(id)
    state.forget(edit tx, id)
    was_kept
  })
}

pub fn State.next_to_start(edit self) -> (Uuid, Frozen<Job>)? {
  while @to_start.pop_front() is some(id) {
    if @runs.get(id) is some(entry) { return (id, entry.run.job) }
  }

  none
}

// Changes a run and wakes those who wait for it. It does nothing if the run is gone.
pub fn change_if_kept(id: Uuid, f: pure fn(edit Run)) {
  changed = run_changed(id)
  shared_state.change(Shared, (state, tx) => {
    edit entry = state.runs.get_to_edit(id) else return
    f(edit entry.run)
    tx.wake_all(changed)
  })
}

// Returns what `f` finds out about a run.
pub fn look<R: Owned>(id: Uuid, f: pure fn(Run) -> R) -> R {
  shared_state.read(Shared, state => f((state.runs.get(id) else fail Refusal.no_such_run).run))
}

// Says whether a wait for `is_ready` is over, which it also is if the run is gone.
pub fn is_wait_over(id: Uuid, is_ready: pure fn(Run) -> Bool) -> Bool {
  shared_state.read(Shared, state => is_ready((state.runs.get(id) else return true).run))
}
