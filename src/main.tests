// These tests run the real main on a fake terminal. Time is simulated, so waiting takes no time.
import sockets { FakeSignals }
import system { FakeDisk, FakeEnv, FakeLog, FakeStdin, FakeStdout }
import unix { FakeTerminal }
import ./screens { frame_after }

fn disk_with_playtest() -> FakeDisk {
  var disk = FakeDisk.new()
  disk.write_file("levels/cave.txt", "S..C..F\n#######\n")
  disk.write_file("ann.csv", "time,event,x,y\n0,pos,0.5,0.5\n1,pos,6,0.5\n1,finish\n")
  disk.write_file("bob.csv", "time,event,x,y\n0,pos,0.5,0.5\n1,pos,4,0.5\n2,po")
  disk
}

with Env = FakeEnv { vars: Map(), arguments: ["levels/cave.txt", "ann.csv", "bob.csv"] },
  Fs, Disk = disk_with_playtest(),
  Log = FakeLog.new(),
  Signals = FakeSignals.new(),
  Stdin = FakeStdin { input: [], stays_open: true },
  Stdout, Console = FakeStdout.new(),
  Terminal = FakeTerminal.new()

test "q quits, and the terminal is put back" {
  // If the q were lost, the program would rightly keep running.
  run_as_written()
  Stdin.after(2s, "q")
  expect main() == 0 and Terminal.mode is :normal
  expect Stdout.out.contains(" cave ") and Stdout.out.contains("1 finished, 0 quit, 1 cut off")
}

test "Ctrl-C isn't a success" {
  run_as_written()
  Stdin.after(1s, "\x03")
  expect main() == 130
}

test "the terminal is put back after SIGTERM" {
  run_as_written()  // If the signal were lost, the program would rightly keep running.
  Signals.after(1s, :term)
  _ = main()
  expect Terminal.mode is :normal and Signals.exit_signal == :term
}

test "it says so if there's no terminal" {
  Terminal.attached = false
  expect main() == 1 and Log.lines.any(line => line.contains("can't use the terminal"))
}

test "a bad log is named with its line, before the screen is taken" {
  run_as_written()
  Fs.write_file("bob.csv", "time,event,x,y\n0,jump,1,1\n")
  expect main() == 1 and Stdout.out.is_empty()
  expect Log.lines == ["stuck: bob.csv:2: the event should be pos, death, restart, finish or quit"]
}

test "a bad map is named" {
  run_as_written()
  Fs.write_file("levels/cave.txt", "###")
  expect main() == 1
  expect Log.lines == ["stuck: levels/cave.txt: the map needs exactly one S, for the start"]
}

test "a missing file is named" {
  run_as_written()
  Env.arguments = ["levels/cave.txt", "nobody.csv"]
  expect main() == 1 and Log.lines.any(line => line.contains("nobody.csv"))
}

test "it needs a map and a log, or else --demo alone" {
  run_as_written()
  Env.arguments =
    each("", "levels/cave.txt", "--demo levels/cave.txt ann.csv").words().map(word => "{word}")
  expect main() == 2
}

// Runs main on logs that all hold the same lines, and presses q.
fn run_on(logs: [Text]) -> u8 {
  run_as_written()
  for path in logs {
    Fs.write_file(path, "time,event,x,y\n0,pos,0.5,0.5\n1,death,2,0.5\n")
  }

  Env.arguments = ["levels/cave.txt"] + logs
  Stdin.after(2s, "q")
  main()
}

test "a log that's given twice is refused, before the screen is taken" {
  expect run_on(["a/ann.csv", "a/bob.csv", "a/ann.csv"]) == 1 and Stdout.out.is_empty()
  expect Log.lines == ["stuck: a/ann.csv: given twice"]
}

test "the first repeat is named, before any file is read" {
  run_as_written()
  Env.arguments = ["missing.txt", "ann.csv", "my log.csv", "my log.csv", "ann.csv"]
  expect main() == 1 and Log.lines == ["stuck: my log.csv: given twice"]
}

test "logs whose paths differ are separate testers, even with one name" {
  expect run_on(["a/ann.csv", "b/ann.csv"]) == 0 and Stdout.out.contains("2 sessions")
}

test "a tester is named for their file, without its folder or its last extension" {
  (path, name) = each(
    ("logs/ann.v2.csv", "ann.v2"),
    ("bob", "bob"),
    (".cy", ".cy"),
    ("playtest_2027-01-07_dee.csv", "playtest_2027-01-…"),
  )
  run_as_written()
  Fs.write_file(path, "time,event,x,y\n0,pos,0.5,0.5\n1,pos,6,0.5\n1,finish\n")
  Env.arguments = ["levels/cave.txt", path]
  playtest = load(cli.read<Options>("stuck"))
  expect frame_after(playtest, "\t\t")
    .text()
    .contains("  {name}{" ".repeat(19 - name.char_count())}finished")
}

fn run_with(arguments: Str) -> u8 {
  run_as_written()
  Env.arguments = arguments.split(' ').map(word => "{word}")
  Stdin.after(2s, "q")
  main()
}

test "--first limits the logs' sessions" {
  Fs.write_file("cy.csv", "time,event,x,y\n0,pos,0.5,0.5\n2,quit\n")
  expect run_with("levels/cave.txt ann.csv cy.csv --first 1") == 0
  expect Stdout.out.contains("first 1s of 2 sessions: 1 finished, 0 quit, 1 cut off")
}

test "--first limits the demo's sessions" {
  (seconds, endings) =
    each((1, "0 finished, 0 quit, 16 cut off"), (86_400, "11 finished, 4 quit, 1 cut off"))
  expect run_with("--demo --first {seconds}") == 0
  expect Stdout.out.contains("first {seconds}s of 16 sessions: {endings}")
}

test "--first needs a whole number from 1 to 86400" {
  expect run_with("--demo --first {each("0", "86401", "1.5", "ten", "-1", "5s", "")}") == 2
  expect Log.lines[0].contains("--first") and Stdout.out.is_empty()
}

test "a bad line is refused, though it's after the limit" {
  Fs.write_file(
    "ann.csv",
    "time,event,x,y\n0,pos,1.5,8.5\n10,pos,30,8.5\n20,pos,60,8.5\n30,pos,78.5,8.5\n30,finish\n"
      + "31,coin\n",
  )
  expect run_with("--first 5 levels/cave.txt ann.csv") == 1
  expect Log.lines == ["stuck: ann.csv:7: the event should be pos, death, restart, finish or quit"]
}

test "two columns that fit equally well are refused, with the log, the line and the name" {
  header = each("time,event,A,B,x,y,x,y", "time,event,A,B,X,Y,X,Y")
  lines = "0,pos,0,0,0,0,1.5,8.5\n10,death,0,0,0,0,40,8.5\n11,quit,0,0,0,0,,\n"
  Fs.write_file("bob.csv", "{header}\n{lines}")
  expect run_with("levels/cave.txt ann.csv bob.csv") == 1
  expect Log.lines == ["stuck: bob.csv:1: the header has more than one x. Rename all but one"]
  expect Stdout.out.is_empty()
}
