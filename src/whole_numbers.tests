// Part of a number reads as another, so the screen shows each one whole or not at all.
import ./level { Level }
import ./playtest { Playtest }
import ./screens { frame_after }
import ./scripts { playtest_from_logs, session_from_log }

fn rows_after(playtest: Playtest, keys: Str, size: (Int, Int)) -> List<Text> {
  frame_after(playtest, keys, size).text().lines().map(line => "{line}")
}

test "selecting spot 13 doesn't turn spot 11 into spot 1" {
  flags = ".S{".".repeat(198)}C{".".repeat(199)}C{".".repeat(197)}F."
  level = Level.read("{"\n".repeat(8)}{flags}\n{"#".repeat(600)}")
  sessions = [20, 40, 60, 80, 100, 120, 140, 160, 180, 400, 415, 426, 437].map(
    x => session_from_log("0,pos,1.5,8.5 / 60,pos,{x},8.5 / 61,quit", level)
  )
  strip = rows_after(Playtest.new("long", level, sessions), "k", (80, 24))[14]
  expect strip.replace("─", " ").words().list().last_items(2) == ["Q10", "Q13"]
}

const dies = "0,pos,1.5,8.5 / 1,death,10,8.5 / 2,quit"
const finishes = "0,pos,1.5,8.5 / 1,pos,78,8.5 / 2,finish"
const crashes = "0,pos,1.5,8.5 / 1,pos,10,8.5"

test "a narrow comparison doesn't turn 12 cut off into 1" {
  logs = List.filled(100, dies) + List.filled(100, finishes) + List.filled(12, crashes)
  summary = rows_after(playtest_from_logs(logs), "c", (60, 18))[12]
  expect summary.starts_with(" 100 failed, 100 got past,… ")
}
