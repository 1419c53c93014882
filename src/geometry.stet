// Places in a level. Distances are in thousandths of a tile, from the map's top left corner.

pub const tile = 1000

// A tester can fall far out of the map, so this is only narrow enough to keep arithmetic in range.
pub const max_coordinate = 1_000_000_000 * tile

pub type Coordinate = Int where -max_coordinate <= it <= max_coordinate

pub data Point { x: Coordinate, y: Coordinate }

// A stretch of the level, including both ends.
pub data Span { left: Int, right: Int } where left <= right

pub fn Span.width(self) -> Int { @right - @left }

pub fn Span.middle(self) -> Int { @left + @width() / 2 }

pub fn Span.has(self, x: Int) -> Bool { @left <= x <= @right }

pub fn Span.overlaps(self, other: Span) -> Bool { @left <= other.right and other.left <= @right }

pub fn Span.widened(self, margin: Size) -> Span {
  Span { left: @left - margin, right: @right + margin }
}

pub fn Span.union(self, other: Span) -> Span {
  Span { left: min(@left, other.left), right: max(@right, other.right) }
}
