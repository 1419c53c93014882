// The colors. Each is one of the standard 256, and the background is always painted, so the screen
// looks the same on a light terminal as on a dark one.
import extra/tui { Color, Style }
import ./level { Tile }
import ./spots { Trouble }

pub const sky = Color.numbered(233)
pub const panel = Color.numbered(235)

pub const plain = Style { color: :numbered(252), background: panel }
pub const muted = Style { color: :numbered(246), background: panel }
pub const strong = Style { color: :numbered(231), background: panel, bold: true }
pub const selected = Style { color: :numbered(231), background: :numbered(239), bold: true }

// The level is dull, so that the traffic stands out.
pub table tile_color(tile: Tile) -> Color {
  :air                             => sky
  :solid                           => :numbered(240)
  :platform                        => :numbered(243)
  :hazard                          => :numbered(88)
  :start or :checkpoint or :finish => :numbered(252)
  :scenery                         => :numbered(236)
}

// From little traffic to a lot. They get lighter too, for those who can't tell the hues apart.
pub const heat: [Color; 6] = [
  :numbered(26),
  :numbered(32),
  :numbered(37),
  :numbered(77),
  :numbered(184),
  :numbered(229),
]

pub const hard = Color.numbered(203)
pub const hard_jump = Color.numbered(141)
pub const confusing = Color.numbered(213)
pub const quitting = Color.numbered(214)

// For a log that its owner should check.
pub const warning = Color.numbered(214)

// What happened at a place on the map.
pub table Symbol | glyph: Str | color: Color   | title: Str {
  death          | "×"        | hard           | "death"
  restart        | "r"        | hard           | "restart"
  turn           | "?"        | confusing      | "wander"
  quit           | "Q"        | quitting       | "quit"
  cut_off        | "~"        | :numbered(231) | "cut off"
  miss           | "v"        | hard_jump      | "miss"
}

pub table Look | title: Str  | symbol: Symbol {
  hard         | "hard"      | :death
  hard_jump    | "hard jump" | :miss
  confusing    | "confusing" | :turn
  quitting     | "quit"      | :quit
}

pub table look_of(trouble: Trouble) -> Look {
  :hard(_, _)         => :hard
  :hard_jump(_, _, _) => :hard_jump
  :confusing(_)       => :confusing
  :quitting(_)        => :quitting
}

// The background for a section with that failure rate.
pub fn rate_color(percent: Int?) -> Color {
  known = percent else return panel
  match known {
    0..=19 => :numbered(22)
    20..=49 => :numbered(94)
    else => :numbered(124)
  }
}
