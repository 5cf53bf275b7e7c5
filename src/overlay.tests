import big { Nat }
import random
import ./model
import ./samples { Placing, boundary_of, in_ticks }
import ./survey { Point, Survey }

type Ground = List<(Int, Int, Int)>

// Two surveys and a boundary, in whole units, inside a square that both surveys cover.
type Sketch { before: Ground, after: Ground, outline: List<(Int, Int)> }

// A small square makes points coincide and line up, and a large one puts them in general position.
table Square | side: Int {
  crowded    | 4
  medium     | 12
  roomy      | 200
}

fn random_sketch(seed: Int, square: Square) -> Sketch {
  var rng = random.new(seed)
  before = model.random_ground(edit rng, square.side)
  after = model.random_ground(edit rng, square.side)
  Sketch { before, after, outline: random_outline(edit rng, square.side) }
}

fn random_outline(edit rng: random.Rng, side: Int) -> List<(Int, Int)> {
  tries = rng.below(30)
  model.random_outline(edit rng, side, tries)
}

fn surface_at(ground: Ground, placing: Placing) -> Surface {
  points = ground.map(((x, y, z)) => {
    Point { spot: placing.spot(x, y), height: placing.height + z * placing.unit }
  })

  Surface.new(Survey { points })
}

fn Sketch.volumes(self, placing: Placing = Placing {}) -> Volumes {
  (before, after) = (surface_at(@before, placing), surface_at(@after, placing))
  measure(before, after, boundary_of(@outline, placing)).volumes
}

fn cubic_units(volume: Nat) -> F64 { (volume.to_integer().to_float() else panic("finite")) / 1e27 }

test "the volumes match the model's" (seed: Int, square: Square) {
  sketch = random_sketch(seed, square)
  volumes = sketch.volumes()
  (cut, fill) = model.volumes(sketch.before, sketch.after, sketch.outline)
  expect (cubic_units(volumes.cut) - cut).abs() < 1e-8
  expect (cubic_units(volumes.fill) - fill).abs() < 1e-8
}

// Each of the two facets that lead has enough of the boundary, and of the other surface, to halve.
test "a bare survey over a fine one has the model's volumes, inside a long outline" (seed: Int) {
  var rng = random.new(seed)
  before = [(0, 0), (0, 12), (12, 0), (12, 12)].map(((x, y)) => (x, y, rng.below(5) - 2))
  after = List.filled_by(25, at => (at / 5 * 3, at % 5 * 3, rng.below(5) - 2))
  sketch = Sketch { before, after, outline: model.random_outline(edit rng, 12, 100) }
  volumes = sketch.volumes()
  (cut, fill) = model.volumes(sketch.before, sketch.after, sketch.outline)
  expect (cubic_units(volumes.cut) - cut).abs() < 1e-8
  expect (cubic_units(volumes.fill) - fill).abs() < 1e-8
}

test "the totals are the same whichever surface leads" (seed: Int, square: Square) {
  sketch = random_sketch(seed, square)
  (before, after) = (surface_at(sketch.before, Placing {}), surface_at(sketch.after, Placing {}))
  expect volumes(before, after, boundary_of(sketch.outline)) == sketch.volumes()
}

test "swapping the surveys swaps the totals, to the last cubic tick" (seed: Int, square: Square) {
  sketch = random_sketch(seed, square)
  forward = sketch.volumes()
  expect Sketch { ..sketch, before: sketch.after, after: sketch.before }.volumes()
    == Volumes { cut: forward.fill, fill: forward.cut }
}

type Offset = Int where -3_999_999_000_000_000_000 <= it <= 3_999_999_000_000_000_000

test "moving the job changes nothing" (seed: Int, square: Square, x: Offset, y: Offset, z: Offset) {
  sketch = random_sketch(seed, square)
  expect sketch.volumes(Placing { x, y, height: z }) == sketch.volumes()
}

test "an even layer's volume is its depth times the boundary's area" (seed: Int, square: Square) {
  sketch = random_sketch(seed, square)
  before = sketch.before.map(((x, y, _)) => (x, y, x - 2 * y + 2))
  after = sketch.after.map(((x, y, _)) => (x, y, x - 2 * y))
  volumes = Sketch { ..sketch, before, after }.volumes()
  exact = boundary_of(sketch.outline).doubled_area().mul_int(1_000_000_000)

  // Each prism is rounded up by less than a cubic tick, and there are under 34 x 34 of them.
  expect volumes.cut.to_integer().sub(exact).to_int() is some(excess) and 0 <= excess < 34 * 34
  expect volumes.fill.is_zero()
}

test "a grid that's unchanged inside the boundary has no cut or fill" (seed: Int) {
  var rng = random.new(seed)
  before = List.filled_by(49, at => (at / 7, at % 7, rng.below(9)))
  after = before.filter(((x, y, _)) => (x < 6 and y < 6) or rng.chance(0.5))
  expect Sketch { before, after, outline: random_outline(edit rng, 5) }.volumes() == Volumes.zero()
}

test "a job that fills the whole map doesn't overflow" {
  corners = [(-1, -1), (-1, 1), (1, 1), (1, -1)]
  before = corners.sorted().map(((x, y)) => (x, y, x))
  after = corners.sorted().map(((x, y)) => (x, y, -x))
  far = 4_000_000_000_000_000_000

  // Each wedge is two prisms, of 1/3 and 5/3 of far cubed. Rounding both up adds one cubic tick.
  wedge = Nat.from_u64(u64(far)).pow(3).shl(1).add(Nat.from_u64(1))
  expect Sketch { before, after, outline: corners }.volumes(Placing { unit: far })
    == Volumes { cut: wedge, fill: wedge }
}

// The ground is the same in both surveys half of the time, so that the volumes show nothing wrong.
test "a triangle that's lost or counted twice is noticed" (
  seed: Int,
  square: Square,
  is_level: Bool,
) {
  sketch = random_sketch(seed, square)
  leading = surface_at(sketch.before, Placing {})
  trailing = surface_at(if is_level { sketch.before } else { sketch.after }, Placing {})
  outline = boundary_of(sketch.outline)
  area = Region.of(outline.spots)
  parts = List.filled_by(leading.facets.size, at => measure_facet(at, leading, trailing, area))
  expect sum(parts).accounts_for(outline)

  for at, facet in leading.facets {
    is_outside = facet.clip(area).area().numerator.is_zero()
    expect sum(parts[..at] + parts[at + 1..]).accounts_for(outline) == is_outside
    expect sum(parts + [parts[at]]).accounts_for(outline) == is_outside
  }
}

test "ground that a survey doesn't reach is noticed, even if it's only a tick wide" {
  corners = [(0, 0), (0, 999), (999, 0), (999, 999)]
  ground = surface_at(corners.map(((x, y)) => (x, y, x)), in_ticks)
  east = each(999, 1000)
  outline = boundary_of([(0, 0), (east, 0), (east, 999), (0, 999)], in_ticks)
  tally = measure_under(ground.tree, ground, ground, Region.of(outline.spots))
  expect tally.accounts_for(outline) == (east == 999)
}
