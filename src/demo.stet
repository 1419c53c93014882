// A made-up playtest, to try the viewer on. Simulated testers play a level that has a jump that's
// too long, a wall with a hidden door, a dull corridor, an uphill leap and a ditch that's safe to
// fall in. They write logs as a real game would.
import random { Rng }
import ./level { Level, Tile }
import ./log
import ./playtest { Playtest }
import ./session { Session }
import ./time_limit { Seconds }

const map: Str = embed "demo_level.txt"
const seed = 1

const names = [
  "amara", "ben", "chen", "dara", "eli", "farah", "gus", "hana",
  "ivo", "jun", "kofi", "lena", "mateo", "nia", "omar", "priya",
]

// Distances are in tiles, and times are in seconds.
const step = 0.025
const steps_per_sample = 2
const run_speed = 7.0
const jump_speed = 15.0
const gravity = 38.0

const hidden_door = 103.5
const corridor = 134.0

// Where the ditch begins, and the height of its floor. Only its near side is low enough to climb.
const ditch = 182.0
const ditch_floor = 11.0

// This tester's game crashes, which cuts off their log.
const unlucky_tester = "gus"

pub fn playtest(limit: Seconds? = none) -> Playtest {
  level = Level.read(map) catch _ { panic("the demo's map is valid") }
  sessions = List.filled_by(names.size, i => {
    text = play(level, random.stream(seed, i))
    kept = if names[i] == unlucky_tester { text.first_bytes(text.size / 2) } else { text[..] }
    found = log.read(kept) catch _ { panic("the demo's logs are valid") }
    Session.new(names[i], found, level, limit)
  })

  Playtest.new("Demo", level, sessions, limit)
}

type Tester {
  rng: Rng,
  x: F64,
  y: F64,
  respawn: (F64, F64),
  patience: Int,
  // How many more times they'll turn away from the hidden door.
  doubts: Int,
  // Where they'll lose interest, if they do.
  bored_at: F64?,
  // How badly they time a jump. It shrinks with practice.
  clumsiness: F64,
  fall_speed: F64 = 0.0,
  // How far ahead they'll look for the next thing to jump over.
  lead: F64 = 1.0,
  // Where they're heading back to, while they look for another way.
  retreat_to: F64? = none,
  time: F64 = 0.0,
  lines: Text = "time,event,x,y\n",
}

fn play(level: Level, take rng: Rng) -> Text {
  (x, y) = (F64(level.start.x) / 1000.0, F64(level.start.y) / 1000.0)
  patience = rng.between(3, 12)
  doubts = if rng.chance(0.6) { rng.between(2, 4) } else { 0 }
  bored_at: F64? = if rng.chance(0.25) { corridor + 8.0 * rng.float() } else { none }
  clumsiness = 0.8 + rng.float()
  var tester = Tester { rng, x, y, respawn: (x, y), patience, doubts, bored_at, clumsiness }
  loop {
    tester.record("pos")
    for _ in 0..steps_per_sample { tester.advance(level) }
    if tester.is_dead(level) { tester.die() }
    if tester.ending(level) is some(event) {
      tester.record(event)
      return take tester.lines
    }
  }
}

fn Tester.record(edit self, event: Str) {
  @lines.add("{@time.to_fixed(2)},{event},{@x.to_fixed(2)},{@y.to_fixed(2)}\n")
}

fn Tester.ending(self, level: Level) -> Text? {
  if @x * 1000.0 >= F64(level.finish) { return "finish" }
  if @patience == 0 or (@bored_at is some(limit) and @x >= limit) { "quit" } else { none }
}

fn Tester.is_dead(self, level: Level) -> Bool {
  @y > F64(level.row_count()) or tile_at(level, @x, @y) is :hazard
}

fn Tester.die(edit self) {
  @record("death")
  @time += 1.0
  @record("restart")
  (@x, @y) = @respawn
  @fall_speed = 0.0
  @patience -= 1
  @clumsiness *= 0.88
}

fn Tester.advance(edit self, level: Level) {
  @time += step
  direction = @choose_direction()
  is_standing = is_solid(level, @x, @y + 0.55) and @fall_speed >= 0.0
  if is_standing and @wants_to_jump(level, direction) {
    @fall_speed = -jump_speed * (0.94 + 0.08 * @rng.float())
    @lead = 0.1 + @rng.normal().abs() * @clumsiness * 1.3
  }

  next_x = @x + direction * run_speed * step
  if not is_solid(level, next_x + direction * 0.3, @y + 0.3) { @x = next_x }

  @fall_speed += gravity * step
  @y += @fall_speed * step
  if @fall_speed > 0.0 and is_solid(level, @x, @y + 0.5) {
    @y = (@y + 0.5).floor() - 0.5
    @fall_speed = 0.0
  }

  if tile_at(level, @x, @y) is :checkpoint { @respawn = (@x.floor() + 0.5, @y) }
}

fn Tester.choose_direction(edit self) -> F64 {
  if @doubts > 0 and @x >= hidden_door and @retreat_to is none {
    @doubts -= 1
    @retreat_to = hidden_door - 5.0 - 9.0 * @rng.float()
  }

  if @x >= ditch and @y >= ditch_floor - 0.5 { @retreat_to = ditch - 7.0 }
  if @retreat_to is some(target) and @x <= target { @retreat_to = none }
  if @retreat_to is none { 1.0 } else { -1.0 }
}

// A tester who's lost hops about in search of a ledge, and one who's in the ditch climbs out.
fn Tester.wants_to_jump(edit self, level: Level, direction: F64) -> Bool {
  if direction < 0.0 { return @rng.chance(0.012) or is_solid(level, @x - 1.0, @y) }
  [0.2, @lead / 2.0, @lead].any(distance => {
    ahead = @x + distance
    is_solid(level, ahead + 1.0, @y)
      or tile_at(level, ahead + 0.5, @y) is :hazard
      or is_pit(level, ahead)
      or @x < ditch <= ahead
  })
}

fn is_pit(level: Level, x: F64) -> Bool { not is_solid(level, x, F64(level.row_count() - 1)) }

fn is_solid(level: Level, x: F64, y: F64) -> Bool { tile_at(level, x, y) is :solid }

fn tile_at(level: Level, x: F64, y: F64) -> Tile { level.tile_at(whole(x), whole(y)) }

fn whole(tiles: F64) -> Int {
  tiles.floor().to_int() else panic("a tester stays near the map")
}
