// These tests count in ticks, so that most cuts fall between them.
import ./samples { Small }

fn polygon(pairs: [(Int, Int)]) -> Region { Region.of(pairs.map(((x, y)) => Spot { x, y })) }

fn linear(a: Int, b: Int, c: Int) -> Linear {
  Linear { a: Integer.from_int(a), b: Integer.from_int(b), c: Integer.from_int(c) }
}

// The area, as it's worked out by itself and beside a volume, and as the volume of a layer one tick
// deep.
fn Region.has_area(self, numerator: Int, denominator: Int) -> Bool {
  layer = @integrals(linear(0, 0, 1))
  [@area(), layer.area, layer.volume].all(found => found.equals(numerator, denominator))
}

fn Fraction.equals(self, numerator: Int, denominator: Int) -> Bool {
  @denominator.sign() > 0 and @numerator.mul_int(denominator) == @denominator.mul_int(numerator)
}

fn square() -> Region { polygon([(0, 0), (1, 0), (1, 1), (0, 1)]) }

fn horseshoe() -> Region {
  polygon([(0, 0), (6, 0), (6, 6), (4, 6), (4, 2), (2, 2), (2, 6), (0, 6)])
}

expect horseshoe().has_area(28, 1)
expect square().integrals(linear(1, 2, 3)).volume.equals(9, 2)

test "a cut between ticks is exact" {
  corner = square().clip(linear(-3, -7, 1))
  expect corner.has_area(1, 42)
  expect corner.integrals(linear(-3, -7, 1)).volume.equals(1, 126)
}

test "a cut through two vertices, or along an edge, adds no vertex" {
  expect square().clip(linear(1, -1, 0)).edges.size == 3
  expect square().clip(linear(1, 0, 0)) == square()
  expect square().clip(linear(-1, 0, 0)).is_empty()
}

test "a concave region can fall into parts, and the gap between them stays empty" {
  arms = horseshoe().clip(linear(0, 1, -3))
  expect arms.has_area(12, 1)
  expect arms.clip(linear(1, 0, -2)).clip(linear(-1, 0, 4)).has_area(0, 1)
}

type Cut { a: Small, b: Small, x: Small, y: Small } where a != 3 or b != 3

fn Cut.side(self, sign: Int) -> Linear {
  (a, b) = (sign * (@a - 3), sign * (@b - 3))
  linear(a, b, -a * @x - b * @y)
}

test "however a region is cut up, its parts' volumes add up to the whole's" (cuts: [Cut; 3]) {
  var parts: List<Region> = [horseshoe()]
  for cut in cuts {
    parts = parts.flat_map(part => [part.clip(cut.side(1)), part.clip(cut.side(-1))])
  }

  var total = Fraction { numerator: Integer.from_int(0), denominator: Integer.from_int(1) }
  for part in parts {
    volume = part.integrals(linear(1, 2, 1)).volume
    expect volume.numerator.sign() >= 0
    total.add(volume)
  }

  expect total.equals(264, 1)
}

test "a region encloses ground just if it has some area, however little" {
  expect square().clip(linear(-3_000_000, -7_000_000, 1)).encloses_ground()
  expect not Region.empty().encloses_ground()

  arms = horseshoe().clip(linear(0, 1, -3))
  expect arms.encloses_ground()
  notch = arms.clip(linear(1, 0, -2)).clip(linear(-1, 0, 4))
  expect not notch.is_empty() and not notch.encloses_ground()
}
