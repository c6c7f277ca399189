// Handles one connection: it reads each command, and sends the reply.
import net
import shared_state
import uuid { Uuid }
import server/listener { Connection }
import ./draft { Draft }
import ./job { Job }
import ./state { Refusal, Shared }
import ./words { BadLine }

const max_line_size = 16 << 10

pub const options: listener.Options = listener.Options {
  idle_timeout: 10m,
  shutdown_timeout: 4s,
  memory_per_connection: 256 << 10,
}

// `last_run` is the run that this connection started most recently.
type Session { line_number: Int = 0, last_run: Uuid? = none }

pub fn handle_connection(edit connection: Connection) {
  var session = Session {}
  loop {
    connection.mark_idle()
    session.handle_command(edit connection) catch e {
      match e {
        Refusal(refusal) => connection.send("refused {refusal.why}\n")

        // This closes the connection, so the rest of a job can't run without its bad line.
        BadLine(bad) => return connection.send("error line {session.line_number}: {bad.why}\n")
        listener.EndReason(reason) => fail reason
      }
    }
  }
}

fn Session.read_line(edit self, edit connection: Connection) -> List<u8> {
  @line_number += 1
  connection.read_line(max_line_size) catch :too_long {
    fail BadLine { why: "a line can have at most {max_line_size} bytes" }
  }
}

fn Session.handle_command(edit self, edit connection: Connection) {
  line = @read_line(edit connection)
  command = words.split(line)
  match command {
    [] => {}
    ["block", ..] => @start_run(edit connection, command[1..])
    ["status", id] => connection.send(status(@run_named(id)))
    else => fail BadLine { why: "unknown command, or the wrong number of words" }
  }
}

fn Session.run_named(self, word: Str) -> Uuid {
  id = if word == "last" { @last_run } else { uuid.parse(word) }
  id else fail Refusal.no_such_run
}

fn Session.start_run(edit self, edit connection: Connection, block: [Str]) {
  job = Frozen.of(@receive_job(edit connection, block))
  id = uuid.v4(Random.bytes(16))
  shared_state.change(Shared, (state, _) => state.add(id, job))
  @last_run = id
  connection.send("run {id} moves {job.moves.size}\n")
}

// Reads the lines that follow a `block` line, up to `run`.
fn Session.receive_job(edit self, edit connection: Connection, block: [Str]) -> Job {
  var draft = Draft(block)
  loop {
    line = @read_line(edit connection)
    command = words.split(line)
    if command is ["run"] { return draft.finish() }
    draft.add_line(command)
  }
}

fn status(id: Uuid) -> Text {
  grid = state.look(id, run => run.job.grid)
  "status left {grid.volume_text(grid.uncut_volume())}\n"
}

// The listener calls this whenever a connection ends, unless handle_connection returned normally.
pub fn send_goodbye(socket: net.Conn, reason: listener.EndReason) {
  match reason {
    :full => _ = Net.write(socket, "error the server is full\n")
    :draining => _ = Net.write(socket, "error the server is stopping\n")
    :idle | :too_long | :stopped(_) | :closed | :aborted => {}
  }
}
