// Finds the items near a place without looking at all of them.
import ./geometry { Spot }

// A rectangle along the map's axes, which includes its edges.
pub data Bounds { low: Spot, high: Spot }

pub fn Bounds.of(spot: Spot) -> Bounds { Bounds { low: spot, high: spot } }

pub fn Bounds.union(self, other: Bounds) -> Bounds {
  Bounds {
    low: Spot { x: min(@low.x, other.low.x), y: min(@low.y, other.low.y) },
    high: Spot { x: max(@high.x, other.high.x), y: max(@high.y, other.high.y) },
  }
}

pub fn Bounds.meets(self, other: Bounds) -> Bool {
  @low.x <= other.high.x
    and other.low.x <= @high.x
    and @low.y <= other.high.y
    and other.low.y <= @high.y
}

// An item's bounds, and its position in the list that the tree was built from.
pub data Entry { bounds: Bounds, index: Int }

pub data BoxTree { bounds: Bounds, contents: Contents }
pub type Contents = leaf(List<Entry>) | branch(List<BoxTree>)

const leaf_size = 8

pub fn build(boxes: [Bounds]) -> BoxTree {
  require not boxes.is_empty()

  var entries = List.filled_by(boxes.size, index => Entry { bounds: boxes[index], index })
  build_from(edit entries)
}

// Halves the entries across the longer side of their bounds, until few are left.
fn build_from(edit entries: [Entry]) -> BoxTree {
  var bounds = entries[0].bounds
  for entry in entries { bounds = bounds.union(entry.bounds) }
  if entries.size <= leaf_size { return BoxTree { bounds, contents: :leaf(copy entries) } }

  if bounds.high.x - bounds.low.x >= bounds.high.y - bounds.low.y {
    entries.sort_by_int(entry => entry.bounds.low.x + entry.bounds.high.x)
  } else {
    entries.sort_by_int(entry => entry.bounds.low.y + entry.bounds.high.y)
  }

  half = entries.size / 2
  halves: List<BoxTree> = [build_from(edit entries[..half]), build_from(edit entries[half..])]
  BoxTree { bounds, contents: :branch(halves) }
}

// Returns the index of each item whose bounds meet `area`.
pub fn BoxTree.search(self, area: Bounds) -> List<Int> {
  var found = List<Int>()
  @collect(area, edit found)
  found
}

fn BoxTree.collect(self, area: Bounds, edit found: List<Int>) {
  if not @bounds.meets(area) { return }

  match @contents {
    :branch(children) => for child in children { child.collect(area, edit found) }
    :leaf(entries) => for entry in entries {
      if entry.bounds.meets(area) { found.push(entry.index) }
    }
  }
}
