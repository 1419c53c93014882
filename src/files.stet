// Loads a playtest from the files that the command line names.
import cli
import io
import system { unquoted_line }
import ./level { Level }
import ./log
import ./playtest { Playtest }
import ./session { Session }
import ./time_limit { Seconds }

pub data LoadError { message: LogLine }

pub fn load(map: cli.File, logs: [cli.File], limit: Seconds?) -> Playtest {
  // No log is passed over, so the endings on the screen are out of all of them.
  claim if succeeds { result.sessions.size == logs.size }

  // Nor is one counted twice.
  claim if succeeds { logs.all_distinct(file => file.text()) }

  if first_repeat(logs) is some(at) {
    fail LoadError { message: unquoted_line("{logs[at].setting()}: given twice") }
  }

  text = io.read_text(map.path()) catch e { fail LoadError { message: "{e}" } }
  level = Level.read(text) catch problem {
    fail LoadError { message: unquoted_line("{map.setting()}: {problem.message}") }
  }

  var sessions = List<Session>()
  for file in logs { sessions.push(load_session(file, level, limit)) }
  Playtest.new(name_of(map), level, sessions, limit)
}

// Returns the place of the first argument that has the same text as an earlier one.
fn first_repeat(logs: [cli.File]) -> Size? {
  claim (result is none) == logs.all_distinct(file => file.text())

  var seen = Set<Text>()
  for at, file in logs {
    if not seen.add(file.text()) { return at }
  }

  none
}

fn load_session(file: cli.File, level: Level, limit: Seconds?) -> Session {
  bytes = io.read(file.path()) catch e { fail LoadError { message: "{e}" } }
  found = log.read(bytes) catch bad {
    fail LoadError { message: unquoted_line("{file.setting()}:{bad.line}: {bad.reason}") }
  }

  Session.new(name_of(file), found, level, limit)
}

// Returns the file's name, without its folder or extension.
fn name_of(file: cli.File) -> Text {
  path: Text = "{file.setting()}"
  name = path.cut_last('/').1 else path[..]
  stem = name.cut_last('.').0
  if stem.is_empty() { name } else { stem }
}
