import big { Nat }
import ./input/boundary_file { parse_boundary }
import ./samples { spot, units }

// Two plots that are 4 and 6 wide, with ground between them that's 40 wide.
fn strip(height: Int) -> Survey {
  spots = [0, 4, 44, 50].flat_map(x => [spot(x, 0), spot(x, 3)])
  Survey { points: spots.map(at => Point { spot: at, height: units(height) }) }
}

fn site(outlines: [Str]) -> Site {
  boundaries = outlines.map(outline => Boundary.new(parse_boundary(outline)))
  Site { before: strip(10), after: strip(9), boundaries }
}

fn cubic_units(count: u64) -> Nat { Nat.from_u64(u64(units(1))).pow(3).mul(Nat.from_u64(count)) }

test "each block has its own volumes, and the ground between blocks isn't used" {
  found = site(["0 0\n4 0\n4 3\n0 3", "44 0\n50 0\n50 3\n44 3"]).measure(units(7))
  expect found.blocks.map(block => block.volumes.cut) == [cubic_units(12), cubic_units(18)]
  expect found.volumes == Volumes { cut: cubic_units(30), fill: Nat.zero() }
  expect found.after.squared_longest_side == i128(units(45)) * units(1)
}

test "a gap that two blocks rest on is named once" {
  gap = Span { from: spot(0, 3), to: spot(4, 0) }
  halves = site(["0 0\n2 0\n2 3\n0 3", "2 0\n4 0\n4 3\n2 3"])
  _ = halves.measure(units(4)) catch gaps {
    expect gaps == Gaps { before: [gap], after: [gap] }
    return
  }

  panic("the volumes were given")
}
