import random
import ./model
import ./samples { Placing, boundary_of }

// How many ticks make a unit. At one tick, some facets share less than a square tick.
table Scale | unit: Int {
  tiny      | 1
  usual     | 1_000_000_000
  vast      | 300_000_000_000_000_000
}

fn pair(point: Point, unit: Int) -> (Int, Int) { (point.spot.x / unit, point.spot.y / unit) }

fn expect_used_as_modeled(pairs: [(Int, Int)], outline: [(Int, Int)], unit: Int) {
  placing = Placing { unit }
  points = pairs.map(((x, y)) => Point { spot: placing.spot(x, y), height: 0 })
  surface = Surface.new(Survey { points })
  expected = List.filled_by(surface.facets.size, at => at).filter(at => {
    facet = surface.facets[at]
    model.is_used([pair(facet.a, unit), pair(facet.b, unit), pair(facet.c, unit)], outline)
  })

  expect surface.used(boundary_of(outline, placing)).sorted() == expected
}

test "the facets that are used are the model's" (seed: Int, scale: Scale) {
  var rng = random.new(seed)
  (side, tries) = (3 + rng.below(10), rng.below(40))
  pairs = model.random_ground(edit rng, side).map(((x, y, _)) => (x, y))
  expect_used_as_modeled(pairs, model.random_outline(edit rng, side, tries), scale.unit)
}

fn full_grid(side: Int) -> List<(Int, Int)> {
  List.filled_by((side + 1) * (side + 1), at => (at / (side + 1), at % (side + 1)))
}

// Whole branches of the tree are inside the outline or outside it, and it runs along many sides.
test "the facets of a fine grid that are used are the model's" (seed: Int, scale: Scale) {
  var rng = random.new(seed)
  tries = rng.below(20)
  outline = model.random_outline(edit rng, 4, tries).map(((x, y)) => (3 * x, 3 * y))
  expect_used_as_modeled(full_grid(12), outline, scale.unit)
}

// Clipping this outline to anything in its middle leaves edges, but no ground.
test "ground that the boundary only wraps around isn't used" {
  outline = [
    (0, 0),
    (12, 0),
    (12, 12),
    (0, 12),
    (0, 7),
    (1, 7),
    (1, 11),
    (11, 11),
    (11, 1),
    (1, 1),
    (1, 6),
    (0, 6),
  ]

  expect_used_as_modeled(full_grid(12), outline, each(Scale.all).unit)
}

// The triangles are made without the segment. It's only along their sides if it runs with the grid,
// or with the diagonals that the grid's squares are split by.
test "triangles that cut across a segment are noticed" {
  points = full_grid(4).map(((x, y)) => Point { spot: Spot { x, y }, height: 0 })
  surface = Surface.new(Survey { points })
  for from in points {
    for to in points {
      (east, north) = (to.spot.x - from.spot.x, to.spot.y - from.spot.y)
      expect any_cuts_across(surface.facets, surface.tree, Span { from: from.spot, to: to.spot })
        == (east != 0 and north != 0 and east != -north)
    }
  }
}

test "a point on a segment splits it, and keeps its own height" {
  points = [(0, 0, 0), (4, -1, 0), (4, 1, 0), (8, 0, 7), (9, 0, 0)].map(((x, y, height)) => Point {
    spot: Spot { x, y },
    height,
  })

  facets = Surface.new(Survey { points, joins: [(0, 4)] }).facets
  expect facets.size == 4 and facets.all(facet => [facet.a, facet.b, facet.c].has(points[3]))
}
