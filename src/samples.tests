// Short ways for tests to write their inputs.
import ./boundary { Boundary, Corner }
import ./geometry { Spot }
import ./length { Length }

pub fn units(count: Int) -> Length { count * length.ticks_per_unit }

pub fn spot(x: Int, y: Int) -> Spot { Spot { x: units(x), y: units(y) } }

pub fn spots(pairs: [(Int, Int)]) -> List<Spot> { pairs.map(((x, y)) => spot(x, y)) }

// On a grid this small, generated spots often repeat, line up or share a circle.
pub type Small = Int where 0 <= it <= 6

pub fn small_spots(pairs: [(Small, Small)]) -> List<Spot> { pairs.map(((x, y)) => spot(x, y)) }

// Where a sample's origin is on the map, and how many ticks make one of its units.
pub data Placing { x: Int = 0, y: Int = 0, height: Int = 0, unit: Int = length.ticks_per_unit }

pub const in_ticks = Placing { unit: 1 }

pub fn Placing.spot(self, x: Int, y: Int) -> Spot { Spot { x: @x + x * @unit, y: @y + y * @unit } }

// The corners are on lines 1, 2 and so on.
pub fn boundary_of(pairs: [(Int, Int)], placing: Placing = Placing {}) -> Boundary {
  corners = List.filled_by(pairs.size, at => {
    Corner { spot: placing.spot(pairs[at].0, pairs[at].1), line: at + 1 }
  })

  Boundary.new(corners)
}
