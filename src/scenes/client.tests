// What a scene does as a client.
import server/scenarios { write_bytes, write_bytes_until }

// Sends text on the named connection, which stays open, and returns what arrives within a second.
pub fn send(connection: Str, text: Str) -> Text {
  write_bytes(connection, text, 1s).bytes().utf8_lossy()
}

// Sends text, and returns the lines up to one that begins with `last`, apart from progress lines.
pub fn ask(connection: Str, text: Str, last: Str) -> List<Text> {
  reply = write_bytes_until(connection, text, 100s, so_far => {
    so_far.bytes().utf8_lossy().lines().any(line => line.starts_with(last))
  })

  reply.bytes()
    .utf8_lossy()
    .lines()
    .filter(line => not line.starts_with("progress "))
    .map(line => "{line}")
}

// Sends a job, and returns the id of its run.
pub fn start(connection: Str, job: Str) -> Text {
  reply = send(connection, "{job}\nrun\n")
  ["run", id, "moves", _] = reply.words().list() else panic("the job didn't start: {reply}")
  id
}

// Runs a job on ann's connection, and returns its warnings and its status.
pub fn watch(job: Str) -> (List<Text>, Text) {
  _ = start("ann", job)
  var lines = ask("ann", "watch last\n", "status")
  status = lines.pop() else panic("the run didn't end")
  (lines, status)
}

// Sends text on a new connection, and returns all that it gets before the server closes it.
pub fn last_reply(text: Str) -> Text {
  reply = write_bytes("ann", text, 1s)
  expect reply.is_closed()
  reply.bytes().utf8_lossy()
}

// Asks about the first `count` moves of ann's last job, and then for its status. After each move,
// it asks for the sections along `lines`, such as "x 20".
pub fn moves_and_sections(count: Int, lines: [Str]) -> List<Text> {
  var questions = ""
  for number in 1..=count {
    questions.add("move last {number}\n")
    for line in lines { questions.add("section last {number} {line}\n") }
  }

  ask("ann", "{questions}status last\n", "status")
}

pub fn is_gouge(warning: Str, depth: Str) -> Bool {
  warning.contains(" gouge ") and warning.ends_with(" depth {depth}")
}
