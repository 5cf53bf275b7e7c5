// The outline that volumes are measured inside.
import big { Integer }
import ./box_tree
import ./geometry { Shift, Spot, exact_turn, turn }
import ./span { Span }

part proofs/moved_boundary

// A corner of a boundary, and the line of the file that gave it.
pub data Corner { spot: Spot, line: Int }

// An outline that never meets itself. Its spots run counterclockwise, whichever way the file's did.
pub type Boundary { pub readonly spots: List<Spot> }

// `line` is that of the corner which the side starts at.
pub data Side { span: Span, line: Int }

pub type Fault = too_few_corners | meets_itself(Side, Side)

// The sides that start at the first `count` corners, and have some length.
spec fn sides_of(corners: [Corner], count: Int) -> [Side] {
  if count <= 0 or count > corners.size { return [] }

  (from, to) = (corners[count - 1], corners[if count < corners.size { count } else { 0 }])
  side = Side { span: Span { from: from.spot, to: to.spot }, line: from.line }
  sides_of(corners, count - 1) + if from.spot == to.spot { [] } else { [side] }
}

// The side at `at` doesn't double back along the next one, and meets no later one but its
// neighbors.
spec fn is_clear(sides: [Side], at: Int) -> Bool {
  0 <= at < sides.size
    and not doubles_back(sides[at], sides[if at + 1 < sides.size { at + 1 } else { 0 }])
    and every other in at + 2..sides.size {
      (at == 0 and other == sides.size - 1) or not sides[at].span.meets(sides[other].span)
    }
}

spec fn is_simple(sides: [Side]) -> Bool {
  sides.size >= 3 and every at in 0..sides.size { is_clear(sides, at) }
}

pub spec fn is_outline(corners: [Corner]) -> Bool { is_simple(sides_of(corners, corners.size)) }

// The start of each side, in counterclockwise order.
pub spec fn spots_around(corners: [Corner]) -> [Spot] {
  spots = sides_of(corners, corners.size).map(side => side.span.from)
  if exact_doubled_area(spots) > 0 { spots } else { spots.reversed() }
}

pub spec fn corners_move_to(corners: [Corner], moved: [Corner], shift: Shift) -> Bool {
  moved.size == corners.size
    and every at in 0..corners.size { corners[at].spot.moves_to(moved[at].spot, shift) }
}

pub spec fn all_move_to(boundaries: [Boundary], moved: [Boundary], shift: Shift) -> Bool {
  moved.size == boundaries.size and every at in 0..moved.size {
    geometry.all_move_to(boundaries[at].spots, moved[at].spots, shift)
  }
}

// The last corner joins the first, and a corner that repeats the one before it is ignored.
pub fn Boundary.new(corners: [Corner]) -> Boundary {
  claim succeeds == is_outline(corners)
  claim if succeeds { result.spots == spots_around(corners) }

  sides = sides_between(corners)
  if sides.size < 3 { fail Fault.too_few_corners }
  check_simple(sides)

  spots = sides.map(side => side.span.from)
  Boundary { spots: if doubled_area_of(spots).sign() > 0 { spots } else { spots.reversed() } }
}

pub fn Boundary.seen_from(self, origin: Spot) -> Boundary {
  claim geometry.all_move_to(result.spots, @spots, Shift { x: origin.x, y: origin.y, height: 0 })

  Boundary { spots: @spots.map(spot => spot.seen_from(origin)) }
}

// Twice the area of a polygon, as a fan of triangles from its first corner.
pub spec fn exact_doubled_area(spots: [Spot]) -> Int {
  if spots.size < 3 { return 0 }

  last = spots.size - 1
  exact_doubled_area(spots[..last]) + exact_turn(spots[0], spots[last - 1], spots[last])
}

// Twice the area, in square ticks.
pub fn Boundary.doubled_area(self) -> Integer { doubled_area_of(@spots) }

fn doubled_area_of(spots: [Spot]) -> Integer {
  claim result.value() == exact_doubled_area(spots)

  var total = Integer.from_int(0)
  for at in 2..spots.size {
    invariant total.value() == exact_doubled_area(spots[..min(at, spots.size)])

    total = total.add(Integer.from_i128(turn(spots[0], spots[at - 1], spots[at])))
  }

  total
}

fn sides_between(corners: [Corner]) -> List<Side> {
  claim result == sides_of(corners, corners.size)

  var sides = List<Side>()
  for at, from in corners {
    to = corners[(at + 1) % corners.size]
    span = Span { from: from.spot, to: to.spot }
    if span.from != span.to { sides.push(Side { span, line: from.line }) }
  }

  sides
}

// Fails if any two sides share more than the corner between neighbors.
fn check_simple(sides: [Side]) {
  require sides.size >= 3
  claim succeeds == is_simple(sides)

  tree = box_tree.build(sides.map(side => side.span.bounds()))
  for at, side in sides {
    invariant every done in 0..at { is_clear(sides, done) }

    next = (at + 1) % sides.size
    if doubles_back(side, sides[next]) { fail Fault.meets_itself(side, sides[next]) }

    near = tree.search(side.span.bounds()).sorted()
    prove every other in 0..sides.size {
      if side.span.meets(sides[other].span) { near.has(other) }
    } by {
      prove tree.times_listed(other) == 1
      prove any entry in box_tree.entries_in(tree.contents) { entry.index == other }
    }

    for tried, other in near {
      invariant every done in near[..tried] {
        not (at + 1 < done < sides.size)
          or (at == 0 and done == sides.size - 1)
          or not side.span.meets(sides[done].span)
      }

      are_neighbors = other == next or (other + 1) % sides.size == at
      if other > at and not are_neighbors and side.span.meets(sides[other].span) {
        fail Fault.meets_itself(side, sides[other])
      }
    }
  }
}

fn doubles_back(side: Side, next: Side) -> Bool {
  (a, b, c) = (side.span.from, side.span.to, next.span.to)
  turn(a, b, c) == 0 and (a < b) != (b < c)
}
