// What the tests of reading share.
import ../geometry { Spot }
import ./boundary_file { PointNumbers, parse_boundary }
import ./rows { BadLine }
import ./survey_file { parse_survey }

// What C libraries, Python and spreadsheets write where they have no number.
pub const placeholders: List<Text> = [
  "NaN", "nan", "-nan", "-nan(ind)", "inf", "-inf", "Infinity", "1.#INF", "-1.#IND00", "1.#QNAN",
  "1.#J", "#N/A", "#REF!", "#VALUE!", "#DIV/0!", "#NUM!", "#NAME?", "#NULL!",
]

pub type Digit = Int where 0 <= it <= 9

// What a survey and a boundary make of a text: the spots and their lines, or the line that's
// refused.
pub type Outcome = read_as(List<(Spot, Int)>) | refused(BadLine) | numbered

pub fn outcomes(text: [u8]) -> (Outcome, Outcome) {
  survey = Outcome.read_as(parse_survey(text).map(point => (point.spot, point.line))) catch bad {
    Outcome.refused(bad)
  }

  boundary = Outcome.read_as(parse_boundary(text).map(point => (point.spot, point.line))) catch e {
    match e {
      BadLine(bad) => Outcome.refused(bad)
      PointNumbers(_) => Outcome.numbered
    }
  }

  (survey, boundary)
}
