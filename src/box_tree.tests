import random
import ./samples { spot }

fn box(x: Int, y: Int, width: Int, height: Int) -> Bounds {
  Bounds.of(spot(x, y)).union(Bounds.of(spot(x + width, y + height)))
}

expect box(0, 0, 2, 2).meets(box(2, 2, 1, 1))
expect not box(0, 0, 2, 2).meets(box(3, 0, 1, 1))
expect not box(0, 3, 2, 2).meets(box(0, 0, 2, 2))

fn random_box(edit rng: random.Rng) -> Bounds {
  box(rng.below(40), rng.below(40), rng.below(9), rng.below(9))
}

test "a search finds what looking at every box would" (seed: Int, count: u8) {
  var rng = random.new(seed)
  boxes = List.filled_by(Int(count) + 1, _ => random_box(edit rng))
  area = random_box(edit rng)
  expected = List.filled_by(boxes.size, index => index).filter(index => boxes[index].meets(area))
  expect build(boxes).search(area).sorted() == expected
}
