// Makes up logs whose events come in any order, and whose clock is often set back. Each rule's
// tests choose the pauses and places, so that they fall at the edges of that rule.
import random { Rng }

pub type Kind = pos | death | restart | finish | quit

// `elapsed` is the time since the first line, and `clock` is the time that the line gives. Times
// are in milliseconds, and x is in thousandths of a tile.
pub data Line { elapsed: Int, clock: Int, kind: Kind, x: Int? }

// What the lines are drawn from. A value that's listed twice comes up twice as often.
pub data Choices {
  // If this is given, the log begins with one more line, which is a position there.
  start_x: Int? = none,
  kinds: List<Kind>,
  pauses: List<Int>,
  places: List<Int>,
  // How far the clock may be set back on a restart's line, and how often it is.
  setbacks: List<Int>,
  setback_chance: F64,
  // Whether it may be on the next line too.
  sets_back_late: Bool = true,
}

// No log here sets its clock back by this much in all.
const start_clock = 1_000_000

pub fn made_up_lines(edit rng: Rng, choices: Choices, count: Size) -> List<Line> {
  var lines = List<Line>(), elapsed = 0, clock = start_clock
  if choices.start_x is some(x) { lines.push(Line { elapsed, clock, kind: :pos, x }) }
  for _ in 0..count {
    kind = one_of(choices.kinds, edit rng)
    if lines.last() is some(last) {
      is_at_restart = kind is :restart or (choices.sets_back_late and last.kind is :restart)
      if is_at_restart and rng.chance(choices.setback_chance) {
        clock -= one_of(choices.setbacks, edit rng)
      } else {
        pause = one_of(choices.pauses, edit rng)
        (elapsed, clock) = (elapsed + pause, clock + pause)
      }
    }

    has_place = kind is :pos or rng.chance(0.5)
    x: Int? = if has_place { one_of(choices.places, edit rng) } else { none }
    lines.push(Line { elapsed, clock, kind, x })
  }

  lines
}

fn one_of<T: Copy>(values: [T], edit rng: Rng) -> T { values[rng.below(values.size)] }

// Lines with no place take turns to have empty cells and to stop short.
pub fn csv_of(lines: [Line]) -> Text {
  var text = "time,event,x,y\n"
  for at, line in lines {
    place: Text = if line.x is some(x) { ",{F64(x) / 1000.0},8.5" } else { [",,", ""][at % 2] }
    text.add("{F64(line.clock) / 1000.0},{line.kind.name}{place}\n")
  }

  text
}
