// Places on the map, and exact tests on them.
import ./length { Length }

// A place on the map. Spots are ordered by x, and then by y.
pub data Spot { x: Length, y: Length }

pub Spot is Ordered

pub fn Spot.text(self) -> Text { "({length.text(@x)}, {length.text(@y)})" }
