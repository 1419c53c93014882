// Places in a level. Distances are in thousandths of a tile, from the map's top left corner.

pub const tile = 1000

// A tester can fall far out of the map, so this is only narrow enough to keep arithmetic in range.
pub const max_coordinate = 1_000_000_000 * tile

pub type Coordinate = Int where -max_coordinate <= it <= max_coordinate

pub data Point { x: Coordinate, y: Coordinate }
