// The colors. Each is one of the standard 256, and the background is always painted, so the screen
// looks the same on a light terminal as on a dark one.
import extra/tui { Color, Style }
import ./level { Tile }

pub const sky = Color.numbered(233)
pub const panel = Color.numbered(235)

pub const plain = Style { color: :numbered(252), background: panel }
pub const muted = Style { color: :numbered(246), background: panel }
pub const strong = Style { color: :numbered(231), background: panel, bold: true }

// The level is dull, so that the traffic stands out.
pub table tile_color(tile: Tile) -> Color {
  :air                             => sky
  :solid                           => :numbered(240)
  :platform                        => :numbered(243)
  :hazard                          => :numbered(88)
  :start or :checkpoint or :finish => :numbered(252)
  :scenery                         => :numbered(236)
}
