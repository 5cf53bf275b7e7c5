// Short ways for tests to write their inputs.
import ./geometry { Spot }
import ./length { Length }

pub fn units(count: Int) -> Length { count * length.ticks_per_unit }

pub fn spot(x: Int, y: Int) -> Spot { Spot { x: units(x), y: units(y) } }
