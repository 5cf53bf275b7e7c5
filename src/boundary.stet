// The outline that volumes are measured inside.
import big { Integer }
import ./box_tree { Bounds }
import ./geometry { Spot, exact_turn, turn }
import ./point_file { Corner }

// An outline that never meets itself. Its spots run counterclockwise, whichever way the file's did.
pub type Boundary { pub readonly spots: List<Spot> }

pub data Side { from: Corner, to: Corner }
pub type Fault = too_few_corners | meets_itself(Side, Side)

// The last corner joins the first, and a corner that repeats the one before it is ignored.
pub fn Boundary.new(corners: [Corner]) -> Boundary {
  sides = sides_between(corners)
  if sides.size < 3 { fail Fault.too_few_corners }
  check_simple(sides)

  spots = sides.map(side => side.from.spot)
  Boundary { spots: if doubled_area_of(spots).sign() > 0 { spots } else { spots.reversed() } }
}

// Twice the area of a polygon, as a fan of triangles from its first corner.
pub spec fn exact_doubled_area(spots: [Spot]) -> Int {
  if spots.size < 3 { return 0 }

  last = spots.size - 1
  exact_doubled_area(spots[..last]) + exact_turn(spots[0], spots[last - 1], spots[last])
}

// Twice the area, in square ticks.
pub fn Boundary.doubled_area(self) -> Integer { doubled_area_of(@spots) }

fn doubled_area_of(spots: [Spot]) -> Integer {
  claim result.value() == exact_doubled_area(spots)

  var total = Integer.from_int(0)
  for at in 2..spots.size {
    invariant total.value() == exact_doubled_area(spots[..min(at, spots.size)])

    total = total.add(Integer.from_i128(turn(spots[0], spots[at - 1], spots[at])))
  }

  total
}

fn sides_between(corners: [Corner]) -> List<Side> {
  var sides = List<Side>()
  for at, from in corners {
    to = corners[(at + 1) % corners.size]
    if from.spot != to.spot { sides.push(Side { from, to }) }
  }

  sides
}

// Fails if any two sides share more than the corner between neighbors.
fn check_simple(sides: [Side]) {
  tree = box_tree.build(sides.map(side => side.bounds()))
  for at, side in sides {
    next = (at + 1) % sides.size
    if doubles_back(side, sides[next]) { fail Fault.meets_itself(side, sides[next]) }

    for other in tree.search(side.bounds()).sorted() {
      are_neighbors = other == next or (other + 1) % sides.size == at
      if other > at and not are_neighbors and side.meets(sides[other]) {
        fail Fault.meets_itself(side, sides[other])
      }
    }
  }
}

fn doubles_back(side: Side, next: Side) -> Bool {
  (a, b, c) = (side.from.spot, side.to.spot, next.to.spot)
  turn(a, b, c) == 0 and (a < b) != (b < c)
}

fn Side.bounds(self) -> Bounds { Bounds.of(@from.spot).union(Bounds.of(@to.spot)) }

fn Side.meets(self, other: Side) -> Bool {
  @bounds().meets(other.bounds()) and @reaches_line_of(other) and other.reaches_line_of(self)
}

fn Side.reaches_line_of(self, other: Side) -> Bool {
  (a, b) = (other.from.spot, other.to.spot)
  turn(a, b, @from.spot).sign() * turn(a, b, @to.spot).sign() <= 0
}
