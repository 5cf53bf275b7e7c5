// Short ways for tests to write their inputs.
import ./geometry { Spot }
import ./length { Length }

pub fn units(count: Int) -> Length { count * length.ticks_per_unit }

pub fn spot(x: Int, y: Int) -> Spot { Spot { x: units(x), y: units(y) } }

pub fn spots(pairs: [(Int, Int)]) -> List<Spot> { pairs.map(((x, y)) => spot(x, y)) }

// On a grid this small, generated spots often repeat, line up or share a circle.
pub type Small = Int where 0 <= it <= 6

pub fn small_spots(pairs: [(Small, Small)]) -> List<Spot> { pairs.map(((x, y)) => spot(x, y)) }
