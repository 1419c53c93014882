// Keeps the example in README.md true of the files in example/.
import ./level { Level }
import ./log
import ./playtest { Playtest }
import ./screens { said }
import ./session { Session }

const readme: Str = embed "../README.md"
const map: Str = embed "../example/level.txt"
const ann: Str = embed "../example/logs/ann.csv"
const bob: Str = embed "../example/logs/bob.csv"
const cy: Str = embed "../example/logs/cy.csv"

fn example_playtest() -> Playtest {
  level = Level.read(map)
  sessions = [("ann", ann), ("bob", bob), ("cy", cy)].map(
    ((name, text)) => Session.new(name, log.read(text), level)
  )
  Playtest.new("level", level, sessions)
}

fn without_spacing(text: Str) -> Text { text.words().list().join(" ") }

test "README.md shows the example's files, and the screen that they give" {
  page = without_spacing(readme)
  expect page.contains(without_spacing(map)) and page.contains(without_spacing(bob))
  expect page.contains(said(example_playtest()))
}

test "the example's comparison opens at the pit" {
  expect said(example_playtest(), "c").contains("First attempts (3) Attempts that got past (2)")
}
