// The report on one boundary, with no options.
import random
import server/scenarios { CommandResult, run_command }
import ../main { with_files }
import ../model
import ./drawn { DrawnJob, Offset }
import ./modeled { expect_modeled_totals }
import ./sites { pad_at_5, pad_ell_edge, pad_ramp }

// West of x = 5 a wedge 10 long is cut, and east of it one 4 long is filled. Each is 5 by 5 in
// section.
test "a ramp through level ground gives both cut and fill, inside an L" with scenarios {
  with_files(pad_at_5, pad_ramp, pad_ell_edge, () => {
    expected = """
      Before    old   4 points, 2 triangles, longest side 14.143
      After     new   4 points, 2 triangles, longest side 14.143
      Boundary  edge  6 corners, 70.000 square units

      Cut   125.000 cubic units
      Fill   50.000 cubic units

      """
    expect run_command("old new edge") == CommandResult { stdout: expected }
    expect run_command("new old edge").stdout
      .ends_with("Cut    50.000 cubic units\nFill  125.000 cubic units\n")
  })
}

const example_before: [u8] = embed "../../example/before.csv"
const example_after: [u8] = embed "../../example/after.csv"
const example_boundary: [u8] = embed "../../example/boundary.csv"

test "the README's example, whose surveys differ in size, gives its report" with scenarios {
  with_files(example_before, example_after, example_boundary, () => {
    expected = """
      Before    old   8 points, 10 triangles, longest side 60.000
      After     new   7 points, 8 triangles, longest side 61.503
      Boundary  edge  6 corners, 1125.000 square units

      Cut   504.239 cubic units
      Fill  288.216 cubic units

      """
    expect run_command("old new edge") == CommandResult { stdout: expected }
  })
}

test "the printed totals are the model's, anywhere on the map and either way round" (
  seed: Int,
  origin: [Offset; 3],
) with scenarios {
  var rng = random.new(seed)
  before = model.random_ground(edit rng, 12)
  after = model.random_ground(edit rng, 12)
  outline = model.random_outline(edit rng, 12, 15)
  DrawnJob { before, after, outline }.with_files(edit rng, origin, () => {
    expect_modeled_totals("old new edge", "new old edge", model.volumes(before, after, outline))
  })
}
