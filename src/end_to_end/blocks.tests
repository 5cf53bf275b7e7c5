// Jobs with several boundaries.
import random
import server/scenarios { CommandResult, run_command }
import ../main { with_blocks, withheld }
import ../model
import ./drawn { DrawnJob, Offset, outline_text }
import ./modeled { expect_modeled_totals, lines_over, three_places }
import ./sites {
  plot_at_10, plot_at_9, plot_crossed_toes, plot_east_edge, plot_pit_edge, plot_tilted,
  plot_west_edge,
}

test "each block has its own line, and cut in one doesn't cancel fill in another" with scenarios {
  blocks = [("west", plot_west_edge), ("east", plot_east_edge)]
  with_blocks(plot_at_10, plot_tilted, blocks, () => {
    expected = """
      Before    old   4 points, 2 triangles, longest side 50.000
      After     new   4 points, 2 triangles, longest side 50.000
      Boundary  west  4 corners, 600.000 square units, cut 300.000, fill 0.000
      Boundary  east  4 corners, 600.000 square units, cut 0.000, fill 300.000

      Cut   300.000 cubic units
      Fill  300.000 cubic units

      """
    expect run_command("old new west east") == CommandResult { stdout: expected }
  })
}

test "a block may sit in the crook of another, or touch it at a corner" with scenarios {
  blocks = [
    ("ramp", "0,0\n30,0\n30,10\n10,10\n10,30\n0,30\n"),
    ("b2", "10,20\n20,20\n20,10\n10,10\n"),
    ("northeast", "20,20\n40,20\n40,30\n20,30\n"),
  ]
  with_blocks(plot_at_10, "0,0,8\n40,0,8\n40,30,8\n0,30,8\n", blocks, () => {
    expected = """
      Before    old        4 points, 2 triangles, longest side 50.000
      After     new        4 points, 2 triangles, longest side 50.000
      Boundary  ramp       6 corners, 500.000 square units, cut 1000.000, fill 0.000
      Boundary  b2         4 corners, 100.000 square units, cut 200.000, fill 0.000
      Boundary  northeast  4 corners, 200.000 square units, cut 400.000, fill 0.000

      Cut   1600.000 cubic units
      Fill     0.000 cubic units

      """
    expect run_command("old new ramp b2 northeast") == CommandResult { stdout: expected }
  })
}

test "the blocks are added before they're rounded" with scenarios {
  blocks = [("one", "0,0\n10,0\n0,8\n"), ("two", "0,20\n10,20\n0,28\n")]
  with_blocks(plot_at_10, "0,0,10\n40,0,9\n40,30,9\n0,30,10\n", blocks, () => {
    expected = """
      Before    old  4 points, 2 triangles, longest side 50.000
      After     new  4 points, 2 triangles, longest side 50.000
      Boundary  one  3 corners, 40.000 square units, cut 3.333, fill 0.000
      Boundary  two  3 corners, 40.000 square units, cut 3.333, fill 0.000

      Cut   6.667 cubic units
      Fill  0.000 cubic units

      """
    expect run_command("old new one two") == CommandResult { stdout: expected }
  })
}

test "the ground between blocks isn't held to the limit" with scenarios {
  before = "0,0,10\n0,3,10\n4,0,10\n4,3,10\n10,0,10\n10,3,10\n50,0,10\n50,3,10\n54,0,10\n54,3,10\n"
  after = "0,0,9\n0,3,9\n4,0,9\n4,3,9\n10,0,9\n10,3,9\n50,0,9\n50,3,9\n54,0,9\n54,3,9\n"
  blocks = [("far", "50,0\n54,0\n54,3\n50,3\n"), ("near", "4,0\n10,0\n10,3\n4,3\n")]
  with_blocks(before, after, blocks, () => {
    expected = """
      Before    old   10 points, 8 triangles, longest side 6.709
      After     new   10 points, 8 triangles, longest side 6.709
      Boundary  far   4 corners, 12.000 square units, cut 12.000, fill 0.000
      Boundary  near  4 corners, 18.000 square units, cut 18.000, fill 0.000

      Cut   30.000 cubic units
      Fill   0.000 cubic units

      """
    expect run_command("old new far near --max-side 7") == CommandResult { stdout: expected }
  })
}

test "a gap that two blocks rest on is told once" with scenarios {
  blocks = [("west", plot_west_edge), ("east", plot_east_edge)]
  with_blocks(plot_at_10, plot_at_9, blocks, () => {
    expect run_command("--max-side 45 old new west east") == withheld([
      "old: a gap of 50.000 from (0, 30) to (40, 0)",
      "new: a gap of 50.000 from (0, 30) to (40, 0)",
    ])
  })
}

test "every block follows the breaklines" with scenarios {
  after = "1,0,0,13,CREST\n2,40,30,13,CREST\n3,40,0,10,SPOT\n4,0,30,10,SPOT\n"
  blocks = [("south", "0,0\n40,0\n40,30\n"), ("north", "0,0\n40,30\n0,30\n")]
  with_blocks(plot_at_10, after, blocks, () => {
    expected = """
      Before    old    4 points, 2 triangles, 0 breaklines, longest side 50.000
      After     new    4 points, 2 triangles, 1 breakline, longest side 50.000
      Boundary  south  3 corners, 600.000 square units, cut 0.000, fill 1200.000
      Boundary  north  3 corners, 600.000 square units, cut 0.000, fill 1200.000

      Cut      0.000 cubic units
      Fill  2400.000 cubic units

      """
    expect run_command("--breaklines CREST old new south north")
      == CommandResult { stdout: expected }
  })
}

test "a survey's missed corners go by boundary, and its conflict is told once" with scenarios {
  blocks = [
    ("east", "30,0\n42,10\n30,30\n"),
    ("mid", "10,0\n30,0\n30,30\n10,30\n"),
    ("west", "-1,10\n10,0\n10,30\n"),
  ]
  with_blocks(plot_at_10, plot_at_9 + "0,0,8\n", blocks, () => {
    expect run_command("old new east mid west") == withheld([
      "east:2: the corner at (42, 10) isn't covered by old, which stops 2.000 short of it",
      "west:1: the corner at (-1, 10) isn't covered by old, which stops 1.000 short of it",
      "new:5: conflicting heights at (0, 0): 8 here, but 9 on line 1",
      "east:2: the corner at (42, 10) isn't covered by new, which stops 2.000 short of it",
      "west:1: the corner at (-1, 10) isn't covered by new, which stops 1.000 short of it",
    ])
  })
}

test "each boundary's fault is listed" with scenarios {
  blocks = [("west", "0,0\n5,5\n"), ("mid", "10,0\n30,0\n30,30\n10,30\n"), ("east", "35,0\n40,5\n")]
  with_blocks(plot_at_10, plot_at_9, blocks, () => {
    expect run_command("old new west mid east") == withheld([
      "west: a boundary needs at least three different corners",
      "east: a boundary needs at least three different corners",
    ])
  })
}

test "the first file that can't be used stops the run, whatever the others hold" with scenarios {
  blocks = [("short", "0,0\n5,5"), ("torn", "0,0\n5,x"), ("listed", "1,1,1\n2,9,1\n3,9,9")]
  (first, later) = (each("torn", "listed", "gone"), each("torn", "listed", "gone"))
  with_blocks(plot_at_10, plot_at_9, blocks, () => {
    expect run_command("old new short {first} {later}") == run_command("old new {first}")
  })
}

fn overlap(one: Str, other: Str, side: Str) -> Text {
  "{one}: overlaps {other} at the side from {side}, so some ground would count twice"
}

test "blocks that overlap get no volumes, and nor does one that's named twice" with scenarios {
  blocks = [("west", plot_west_edge), ("east", plot_east_edge), ("pit", plot_pit_edge)]
  limit = each("", " --max-side 1")
  with_blocks(plot_at_10, each(plot_at_9, plot_at_10), blocks, () => {
    expect run_command("old new west east pit{limit}")
      == withheld([overlap("west", "pit", "(2, 2) to (8, 2)")])
    expect run_command("old new east west east{limit}")
      == withheld([overlap("east", "east", "(20, 0) to (40, 0)")])
  })
}

test "overlaps are listed in the order of the blocks" with scenarios {
  blocks = [("west", plot_west_edge), ("east", plot_east_edge), ("pit", plot_pit_edge)]
  with_blocks(plot_at_10, plot_at_9, blocks, () => {
    expect run_command("old new west east pit east") == withheld([
      overlap("west", "pit", "(2, 2) to (8, 2)"),
      overlap("east", "east", "(20, 0) to (40, 0)"),
    ])
  })
}

test "overlaps come first, and other problems are told once for all the blocks" with scenarios {
  blocks = [("west", plot_west_edge), ("east", plot_east_edge), ("pit", plot_pit_edge)]
  with_blocks(plot_crossed_toes, "", blocks, () => {
    expect run_command("old new pit east west --breaklines TOE,TOW") == withheld([
      overlap("pit", "west", "(2, 2) to (8, 2)"),
      "old:1: TOE1 from line 1 to line 3 crosses TOE01 from line 2 to line 4",
      "new: covers none of the boundary, as it doesn't have three points that are out of line",
      "benchvol: neither survey has a breakline coded TOW",
    ])
  })
}

type DrawnBlock { name: Text, outline: List<(Int, Int)> }

// Two to four blocks, on the ground that a DrawnJob's surveys cover.
fn draw_blocks(edit rng: random.Rng, may_overlap: Bool) -> List<DrawnBlock> {
  count = 2 + rng.below(3)
  var blocks = List<DrawnBlock>()
  while blocks.size < count {
    (side, tries) = (2 + rng.below(3), rng.below(10))
    (east, north) = (rng.below(9 - side), rng.below(9 - side))
    outline = model.random_outline(edit rng, side, tries).map(((x, y)) => (x + east, y + north))
    if may_overlap or not blocks.any(block => model.share_ground(block.outline, outline)) {
      blocks.push(DrawnBlock { name: "b{blocks.size}", outline })
    }
  }

  blocks
}

fn write_blocks(blocks: [DrawnBlock], origin: [Offset; 3]) {
  for block in blocks {
    scenarios.write_file(block.name, outline_text(block.outline, origin))
  }
}

fn names_of(blocks: [DrawnBlock]) -> Text { blocks.map(block => copy block.name).join(" ") }

test "blocks get the figures that they get alone, and the model's totals in any order" (
  seed: Int,
  origin: [Offset; 3],
) with scenarios {
  var rng = random.new(seed)
  drawn = DrawnJob(edit rng)
  blocks = draw_blocks(edit rng, may_overlap: false)
  var shuffled = copy blocks
  rng.shuffle(edit shuffled)
  modeled = blocks.map(block => model.volumes(drawn.before, drawn.after, block.outline))
  totals = (modeled.sum(volumes => volumes.0), modeled.sum(volumes => volumes.1))
  drawn.with_files(edit rng, origin, () => {
    write_blocks(blocks, origin)
    report = run_command("old new {names_of(blocks)}").stdout
    for at, block in blocks {
      alone = run_command("old new {block.name}").stdout
      figures = alone.lines().last_items(2).filter_map(line => line.words().get(1))
      expect report.lines()[2 + at] == "{alone.lines()[2]}, cut {figures[0]}, fill {figures[1]}"
    }

    expect_modeled_totals("old new {names_of(blocks)}", "new old {names_of(shuffled)}", totals)
  })
}

test "the longest sides and the gaps are those of the triangles that any block uses" (
  seed: Int,
  origin: [Offset; 3],
) with scenarios {
  var rng = random.new(seed)
  drawn = DrawnJob(edit rng)
  blocks = draw_blocks(edit rng, may_overlap: false)
  outlines = blocks.map(block => copy block.outline)
  sides = [drawn.before, drawn.after].map(ground => model.sides_used_by_any(ground, outlines))
  longest = sides.filter_map(used => used.map(side => model.thousandths(side)).max())
  limit = 1 + rng.below(max(longest[0], longest[1]) - 1)
  gaps = lines_over(limit, "old", sides[0], origin) + lines_over(limit, "new", sides[1], origin)
  drawn.with_files(edit rng, origin, () => {
    write_blocks(blocks, origin)
    report = run_command("old new {names_of(blocks)}").stdout
    for at, side in longest {
      expect report.lines()[at].ends_with(" side {three_places(side)}")
    }

    expect run_command("old new {names_of(blocks)} --max-side {three_places(limit)}")
      == withheld(gaps.map(line => line[..]))
  })
}

test "blocks are refused just if they overlap, with a line for each pair" (
  seed: Int,
  origin: [Offset; 3],
) with scenarios {
  var rng = random.new(seed), pairs = List<Text>()
  drawn = DrawnJob(edit rng)
  blocks = draw_blocks(edit rng, may_overlap: true)
  for at, one in blocks {
    for other in blocks[at + 1..] {
      if model.share_ground(one.outline, other.outline) {
        pairs.push("{one.name}: overlaps {other.name} at")
      }
    }
  }

  drawn.with_files(edit rng, origin, () => {
    write_blocks(blocks, origin)
    outcome = run_command("old new {names_of(blocks)}")
    if pairs.is_empty() {
      expect outcome.exit_code == 0
    } else {
      lines = outcome.stderr.lines()
      expect outcome.exit_code == 1 and outcome.stdout == "" and lines.size == pairs.size + 1
      for at, pair in pairs { expect lines[at].starts_with(pair) }
    }
  })
}
