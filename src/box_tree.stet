// Finds the items near a place without looking at all of them.
import ./geometry { Spot }

// A rectangle along the map's axes, which includes its edges.
pub data Bounds { low: Spot, high: Spot }

pub fn Bounds.of(spot: Spot) -> Bounds { Bounds { low: spot, high: spot } }

pub fn Bounds.union(self, other: Bounds) -> Bounds {
  Bounds {
    low: Spot { x: min(@low.x, other.low.x), y: min(@low.y, other.low.y) },
    high: Spot { x: max(@high.x, other.high.x), y: max(@high.y, other.high.y) },
  }
}

// They run counterclockwise.
pub fn Bounds.corners(self) -> [Spot; 4] {
  [@low, Spot { x: @high.x, y: @low.y }, @high, Spot { x: @low.x, y: @high.y }]
}

pub fn Bounds.meets(self, other: Bounds) -> Bool {
  @low.x <= other.high.x
    and other.low.x <= @high.x
    and @low.y <= other.high.y
    and other.low.y <= @high.y
}

// An item's bounds, and its position in the list that the tree was built from.
pub data Entry { bounds: Bounds, index: Int }

pub type BoxTree { pub readonly bounds: Bounds, pub readonly contents: Contents }
  claim every entry in entries_in(@contents) { @bounds.contains(entry.bounds) }

pub type Contents = leaf(List<Entry>) | branch(List<BoxTree>)

spec fn Bounds.contains(self, other: Bounds) -> Bool {
  @low.x <= other.low.x
    and other.high.x <= @high.x
    and @low.y <= other.low.y
    and other.high.y <= @high.y
}

pub spec fn entries_in(contents: Contents) -> [Entry] {
  match contents {
    :leaf(entries) => entries
    :branch(children) => children.flat_map(child => entries_in(child.contents))
  }
}

pub spec fn BoxTree.times_listed(self, index: Int) -> Int {
  entries_in(@contents).count(entry => entry.index == index)
}

pub spec fn BoxTree.lists(self, boxes: [Bounds]) -> Bool {
  opaque
  every index, bounds in boxes {
    any entry in entries_in(@contents) { entry.index == index and entry.bounds == bounds }
  }
}

const leaf_size = 8

pub fn build(boxes: [Bounds]) -> BoxTree {
  require not boxes.is_empty()

  // Each box is listed once, under its own index.
  claim every index: Int {
    result.times_listed(index) == if 0 <= index < boxes.size { 1 } else { 0 }
  }

  claim every entry in entries_in(result.contents) { boxes.get(entry.index) == entry.bounds }
  claim result.lists(boxes)

  var entries = List.filled_by(boxes.size, index => Entry { bounds: boxes[index], index })
  build_from(edit entries)
}

// Halves the entries across the longer side of their bounds, until few are left.
fn build_from(edit entries: [Entry]) -> BoxTree {
  claim entries_in(result.contents) == entries and is_permutation(entries, old entries)

  var bounds = entries[0].bounds
  for at, entry in entries {
    invariant every done in entries[..at] { bounds.contains(done.bounds) }

    bounds = bounds.union(entry.bounds)
  }

  if entries.size <= leaf_size { return BoxTree { bounds, contents: :leaf(copy entries) } }

  if bounds.high.x - bounds.low.x >= bounds.high.y - bounds.low.y {
    entries.sort_by_int(entry => entry.bounds.low.x + entry.bounds.high.x)
  } else {
    entries.sort_by_int(entry => entry.bounds.low.y + entry.bounds.high.y)
  }

  half = entries.size / 2
  first = build_from(edit entries[..half])
  second = build_from(edit entries[half..])
  prove is_permutation(entries, old entries)
  halves: List<BoxTree> = [first, second]
  BoxTree { bounds, contents: :branch(halves) }
}

spec fn indexes_meeting(entries: [Entry], area: Bounds) -> [Int] {
  entries.filter(entry => entry.bounds.meets(area)).map(entry => entry.index)
}

// Returns the index of each item whose bounds meet `area`.
pub fn BoxTree.search(self, area: Bounds) -> List<Int> {
  claim every entry in entries_in(@contents) {
    if entry.bounds.meets(area) { result.has(entry.index) }
  }

  claim every index: Int { result.count_of(index) <= @times_listed(index) }

  var found = List<Int>()
  @collect(area, edit found)
  found
}

fn BoxTree.collect(self, area: Bounds, edit found: List<Int>) {
  claim found == old found + indexes_meeting(entries_in(@contents), area)

  if not @bounds.meets(area) { return }

  match @contents {
    :branch(children) => for at, child in children {
      invariant found
        == old found
          + indexes_meeting(children[..at].flat_map(done => entries_in(done.contents)), area)

      child.collect(area, edit found)
    }
    :leaf(entries) => for entry in entries {
      if entry.bounds.meets(area) { found.push(entry.index) }
    }
  }
}
