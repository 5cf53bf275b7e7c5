// Generated jobs, and the files that they make anywhere on the map.
import random
import ../main { with_files }
import ../model

pub type Offset = Int where -3_999_999_000 <= it <= 3_999_999_000

// The lines are in any order, and one is repeated.
fn survey_text(edit rng: random.Rng, ground: [(Int, Int, Int)], origin: [Offset; 3]) -> Text {
  var lines = ground.map(((x, y, z)) => "{x + origin[0]} {y + origin[1]} {z + origin[2]}")
  lines.push(copy lines[0])
  rng.shuffle(edit lines)
  lines.join("\n")
}

pub fn outline_text(outline: [(Int, Int)], origin: [Offset; 3]) -> Text {
  outline.map(((x, y)) => "{x + origin[0]} {y + origin[1]}").join("\n")
}

// Two surveys and an outline, in whole units. They're crowded, so that many triangles only touch
// the outline, and the surveys reach well past it. Now and then the two surveys are the same.
pub data DrawnJob {
  before: List<(Int, Int, Int)>,
  after: List<(Int, Int, Int)>,
  outline: List<(Int, Int)>,
}

pub fn DrawnJob.new(edit rng: random.Rng) -> DrawnJob {
  before = model.random_ground(edit rng, 8)
  after = if rng.chance(0.2) { copy before } else { model.random_ground(edit rng, 8) }
  (side, tries) = (2 + rng.below(7), rng.below(15))
  (east, north) = (rng.below(9 - side), rng.below(9 - side))
  outline = model.random_outline(edit rng, side, tries).map(((x, y)) => (x + east, y + north))
  DrawnJob { before, after, outline }
}

pub fn DrawnJob.with_files(self, edit rng: random.Rng, origin: [Offset; 3], scene: fn()) {
  before = survey_text(edit rng, @before, origin)
  after = survey_text(edit rng, @after, origin)
  with_files(before, after, outline_text(@outline, origin), scene)
}

const string_codes: List<Text> = ["TOE", "TOE1", "TOE01", "CREST"]
const other_codes: List<Text> = ["", "SPOT", "TOES", "toe", "TOE1A"]

// A coded survey. Each line is a position in `ground`, and a code.
pub data DrawnSurvey { ground: List<(Int, Int, Int)>, lines: List<(Int, Text)> }

// It has a breakline of each kind, as both start from one corner.
pub fn DrawnSurvey.new(
  edit rng: random.Rng,
  ground: [(Int, Int, Int)],
  may_cross: Bool,
) -> DrawnSurvey {
  var lines = List.filled_by(ground.size, at => (at, copy other_codes[rng.below(other_codes.size)]))
  lines.append([(0, "TOE7"), (1, "TOE7"), (0, "CREST7"), (ground.size - 1, "CREST7")])
  rng.shuffle(edit lines)
  var drawn = DrawnSurvey { ground, lines }
  for _ in 0..rng.below(25) {
    var tried = copy drawn
    (at, code) = (rng.below(drawn.lines.size + 1), rng.below(string_codes.size))
    tried.lines.insert(at, (rng.below(ground.size), string_codes[code]))
    if may_cross or tried.crossing_lines("").is_empty() { drawn = tried }
  }

  drawn
}

fn DrawnSurvey.spot_on(self, line: Int) -> (Int, Int) {
  (x, y, _) = @ground[@lines[line].0]
  (x, y)
}

// Each segment, with the positions of its two lines.
pub fn DrawnSurvey.joined(self) -> List<(Int, Int, model.Segment)> {
  var joined = List<(Int, Int, model.Segment)>()
  for from, (_, code) in @lines {
    skipped = @lines[from + 1..].find_where(line => line.1 == code) else continue
    to = from + 1 + skipped
    if not other_codes.has(code) and @spot_on(from) != @spot_on(to) {
      joined.push((from, to, (@spot_on(from), @spot_on(to))))
    }
  }

  joined
}

pub fn DrawnSurvey.segments(self) -> List<model.Segment> {
  @joined().map(((_, _, segment)) => segment)
}

pub fn DrawnSurvey.crossing_lines(self, file: Str) -> List<Text> {
  (joined, spots) = (@joined(), @ground.map(((x, y, _)) => (x, y)))
  var found = List<Text>()
  for at, (a, b, one) in joined {
    for (c, d, other) in joined[at + 1..] {
      if not model.cross_between(spots, one, other) { continue }
      found.push(
        "{file}:{a + 1}: {@lines[a].1} from line {a + 1} to line {b + 1} "
          + "crosses {@lines[c].1} from line {c + 1} to line {d + 1}"
      )
    }
  }

  found
}

pub fn DrawnSurvey.text(self, origin: [Offset; 3]) -> Text {
  lines = @lines.map(((at, code)) => {
    (x, y, z) = @ground[at]
    "P{at},{x + origin[0]},{y + origin[1]},{z + origin[2]},{code}"
  })

  lines.join("\n")
}

pub fn with_coded_files(
  before: DrawnSurvey,
  after: DrawnSurvey,
  outline: [(Int, Int)],
  origin: [Offset; 3],
  scene: fn(),
) {
  with_files(before.text(origin), after.text(origin), outline_text(outline, origin), scene)
}
