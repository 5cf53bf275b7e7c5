import ./input/survey_file { parse_survey }
import ./samples { spot, units }

fn conflicting_lines(text: Str) -> List<(Int, Int)> {
  find_conflicts(parse_survey(text)).map(conflict => (conflict.first.line, conflict.later.line))
}

test "every reading that disagrees with the first at its spot is reported" {
  expect conflicting_lines("1 1 5\n2 2 5\n1 1 6\n1 1 5\n2 2 4\n1 1 7") == [(1, 3), (2, 5), (1, 6)]
}

test "numbers are compared by value, to the last tick" {
  expect conflicting_lines("1 0 5\n1.00 -0 5.0").is_empty()
  expect conflicting_lines("1 0 5\n1e0 0.0 5.000000001") == [(1, 2)]
  expect conflicting_lines("1 0 5\n1.000000001 0 6").is_empty()
}

test "a repeated point counts once" {
  expect distinct_points(parse_survey("2 0 7\n1 3 5\n2 0 7\n1 2 5")) == [
    Point { spot: spot(1, 2), height: units(5) },
    Point { spot: spot(1, 3), height: units(5) },
    Point { spot: spot(2, 0), height: units(7) },
  ]
}
