// Handles one connection: it reads each command, and sends the reply.
import cores
import net
import shared_state
import tasks
import uuid { Uuid }
import server/listener { Connection }
import server/slots
import ./draft { Draft }
import ./job { Job }
import ./replies
import ./run { Run }
import ./section { Axis }
import ./state { Refusal, Shared }
import ./units { Coordinate }
import ./words { BadLine }

const max_line_size = 16 << 10
const progress_interval = 2s
const moves_per_page = 1000
const lines_per_page = 5000

// A job takes memory while it arrives, before it's charged to anyone.
const uploads_per_address = slots.Limit { name: "uploads", max_per_key: 8 }

pub const options: listener.Options = listener.Options {
  idle_timeout: 10m,
  shutdown_timeout: 5s,  // A waiting client only notices a shutdown at its next progress line.
  memory_per_connection: 256 << 10,
}

// `last_run` is the run that this connection started most recently.
type Session { line_number: Int = 0, last_run: Uuid? = none }

pub fn handle_connection(edit connection: Connection) {
  // No job is run once any line on its connection was too long, or couldn't be read into a job.
  claim before state.State.add(_, _, _, _, _, _) {
    Session.read_line never failed
      and words.split never failed
      and Draft.new never failed
      and Draft.add_line never failed
      and Draft.add_program_line never failed
  }

  var session = Session {}
  loop {
    connection.mark_idle()
    session.handle_command(edit connection) catch e {
      match e {
        Refusal(refusal) => connection.send("refused {refusal.why}\n")

        // This closes the connection, so the rest of a job can't run without its bad line.
        BadLine(bad) => return connection.send("error line {session.line_number}: {bad.why}\n")
        listener.EndReason(reason) => fail reason
      }
    }
  }
}

fn Session.read_line(edit self, edit connection: Connection) -> List<u8> {
  @line_number += 1
  connection.read_line(max_line_size) catch :too_long {
    fail BadLine { why: "a line can have at most {max_line_size} bytes" }
  }
}

fn Session.handle_command(edit self, edit connection: Connection) {
  line = @read_line(edit connection)
  command = words.split(line)
  match command {
    [] => {}
    ["block", ..] => @start_run(edit connection, command[1..])
    ["status", id] => connection.send(state.look(@run_named(id), replies.status))
    ["watch", id] => stream_warnings(edit connection, @run_named(id))
    ["cancel", id] => cancel(edit connection, @run_named(id))
    ["drop", id] => drop(edit connection, @run_named(id))
    ["move", id, number] => send_move(edit connection, @run_named(id), words.whole_number(number))
    ["section", id, number, axis, position] => send_section(
      edit connection,
      @run_named(id),
      words.whole_number(number),
      Axis.from_name(axis) else fail BadLine { why: "expected x or y" },
      words.coordinate(position),
    )
    else => fail BadLine { why: "unknown command, or the wrong number of words" }
  }
}

fn Session.run_named(self, word: Str) -> Uuid {
  id = if word == "last" { @last_run } else { uuid.parse(word) }
  id else fail Refusal.no_such_run
}

fn Session.start_run(edit self, edit connection: Connection, block: [Str]) {
  @last_run = none  // If this job is refused, an earlier one's verdict mustn't pass for its own.
  owner = connection.source()
  job = slots.try_run(
    uploads_per_address,
    "{owner}",
    () => Frozen.of(@receive_job(edit connection, block)),
  ) else fail BadLine { why: "your address is sending too many jobs at once" }
  (id, spare) = (uuid.v4(Random.bytes(16)), state.spare_memory())
  shared_state.change(Shared, (shared, tx) => shared.add(edit tx, id, owner, job, spare))
  @last_run = id
  connection.send("run {id} moves {job.moves.size}\n")
}

// Reads the lines that follow a `block` line, up to `run`.
fn Session.receive_job(edit self, edit connection: Connection, block: [Str]) -> Job {
  var draft = Draft(block)
  loop {
    if draft.next_program_line() is some(number) {
      draft.add_program_line(@read_line(edit connection)) catch BadLine(bad) {
        fail BadLine { why: "program line {number}: {bad.why}" }
      }
    } else {
      line = @read_line(edit connection)
      command = words.split(line)
      if command is ["run"] { return draft.finish() }
      draft.add_line(command)
    }

    if not tasks.yield_now() { fail listener.EndReason.aborted }  // One line can set every cell.
  }
}

// Sends every warning of a run as it's found, and then the run's last status. Each watcher reads
// the run's own reports at its own speed, so a slow one misses nothing and holds up nobody.
fn stream_warnings(edit connection: Connection, id: Uuid) {
  var moves_sent = 0, warnings_sent = 0
  loop {
    wait_until(
      edit connection,
      id,
      run => run.count_to_send > warnings_sent or run.phase is not :running,
    )
    (checked, phase) = state.look(id, run => (run.checked, run.phase))
    while moves_sent < checked {
      (lines, last) = state.look(id, run => next_page(run, moves_sent, checked))
      connection.send(lines.join(""))
      moves_sent = last
      warnings_sent += lines.size
      if not tasks.yield_now() { fail listener.EndReason.aborted }
    }

    if phase is not :running { return connection.send(state.look(id, replies.status)) }
  }
}

// Returns the warnings about some of the moves after `sent`, and the last of those moves. One move
// can have hundreds, so a page also ends once it has enough lines.
fn next_page(run: Run, sent: Int, checked: Int) -> (List<Text>, Int) {
  var lines = List<Text>(), last = sent
  while last < min(sent + moves_per_page, checked) and lines.size < lines_per_page {
    last += 1
    lines.append(replies.warnings(run, last))
  }

  (lines, last)
}

fn cancel(edit connection: Connection, id: Uuid) {
  state.change_if_kept(id, run => run.cancel())
  connection.send(state.look(id, replies.status))
}

fn drop(edit connection: Connection, id: Uuid) {
  if not state.drop(id) { fail Refusal.no_such_run }
  connection.send("dropped\n")
}

fn send_move(edit connection: Connection, id: Uuid, number: Size) {
  if number == 0 { fail Refusal.no_such_move }
  wait_for_move(edit connection, id, number)
  connection.send(state.look(id, run => replies.move(run, number)))
}

// Move 0 stands for the uncut block.
fn send_section(
  edit connection: Connection,
  id: Uuid,
  number: Size,
  axis: Axis,
  position: Coordinate,
) {
  job = state.look(id, run => run.job)
  line = section.line_at(job.grid, axis, position) else fail Refusal.outside_block
  wait_for_move(edit connection, id, number)
  (checked, checkpoint) = state.look(id, run => (run.checked, run.checkpoint_for(number)))
  if number > checked {
    return connection.send(state.look(id, run => replies.move(run, number)))
  }

  connection.flush()
  reply = cores.compute(
    () => replies.section(number, section.replay(job, checkpoint, line, number).flatten())
  ) else fail listener.EndReason.aborted
  connection.send(reply)
}

// Waits until a move has been checked, or never will be.
fn wait_for_move(edit connection: Connection, id: Uuid, number: Size) {
  if number > state.look(id, run => run.job.moves.size) { fail Refusal.no_such_move }
  wait_until(edit connection, id, run => run.is_settled(number))
}

// A client that has closed its sending side may still be reading. Only a write can tell that it has
// gone, which is one reason for the progress lines.
fn wait_until(edit connection: Connection, id: Uuid, is_ready: pure fn(Run) -> Bool) {
  while not state.is_wait_over(id, is_ready) {
    connection.flush()
    if listener.is_draining() {
      connection.mark_idle()  // Otherwise the connection is reset, and the client isn't told why.
      fail listener.EndReason.draining
    }

    outcome = connection.wait_for(
      state.run_changed(id),
      progress_interval,
      () => state.is_wait_over(id, is_ready),
    )
    if outcome is :timed_out { connection.send(state.look(id, replies.progress)) }
  }
}

// The listener calls this whenever a connection ends, unless handle_connection returned normally.
pub fn send_goodbye(socket: net.Conn, reason: listener.EndReason) {
  match reason {
    :full => _ = Net.write(socket, "error the server is full\n")
    :draining => _ = Net.write(socket, "error the server is stopping\n")
    :idle | :too_long | :stopped(_) | :closed | :aborted => {}
  }
}
