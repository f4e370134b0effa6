// The county that the welder works in. Its roads run along the mile lines of the survey
// grid, as they do across much of the Midwest, so every distance is a whole number of miles.

pub const max_offset = 30
pub type Offset = Int where -max_offset <= it <= max_offset

// An address, in miles from the welder's shop.
pub data Place { east: Offset, north: Offset }

pub const shop = Place { east: 0, north: 0 }

pub fn miles_between(a: Place, b: Place) -> Int {
  (a.east - b.east).abs() + (a.north - b.north).abs()
}
