// A slow and obvious version of the program, on whole units. It calls none of the real code.
import big { Integer }

pub fn cross(a: (Int, Int), b: (Int, Int), c: (Int, Int)) -> Int {
  (b.0 - a.0) * (c.1 - a.1) - (b.1 - a.1) * (c.0 - a.0)
}

// Lifts each spot onto a bowl, and keeps each triangle that has all the other spots above its
// plane. Later spots are lifted a hair higher, which breaks ties. The spots must be in order.
pub fn delaunay(spots: [(Int, Int)]) -> List<[Int; 3]> {
  lifts = List.filled_by(spots.size, at => {
    (x, y) = spots[at]
    Integer.from_int(x * x + y * y).shl(32 * spots.size).add(Integer.from_int(1).shl(32 * at))
  })

  var triangles = List<[Int; 3]>()
  for a in 0..spots.size {
    for b in a + 1..spots.size {
      for c in a + 1..spots.size {
        if cross(spots[a], spots[b], spots[c]) > 0 and has_none_below(spots, lifts, a, b, c) {
          triangles.push([a, b, c])
        }
      }
    }
  }

  triangles
}

fn has_none_below(spots: [(Int, Int)], lifts: [Integer], a: Int, b: Int, c: Int) -> Bool {
  for at, spot in spots {
    plane = lifts[a].mul_int(cross(spot, spots[b], spots[c]))
      .add(lifts[b].mul_int(cross(spots[a], spot, spots[c])))
      .add(lifts[c].mul_int(cross(spots[a], spots[b], spot)))
    if lifts[at].mul_int(cross(spots[a], spots[b], spots[c])).compare(plane) < 0 { return false }
  }

  true
}
