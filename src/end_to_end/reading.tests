// What the program makes of odd lines, headers, comments and tabs.
import server/scenarios { CommandResult, run_command }
import ../main { printed_totals, with_files, withheld }
import ./sites {
  bench_at_10, bench_edge, pad_at_5, pad_ell_edge, pad_ramp, plot_at_10, plot_at_9, plot_edge,
  square_at_10, square_at_8, square_coded_at, square_edge,
}

test "files on the mine's grid are read with any line endings, and with repeated points"
    with scenarios {
  before = "\u{feff}East,North,RL\r\n512345.678,7412345.125,1205.500\r\n"
    + "512355.678,7412345.125,1205.500\r\n512355.678,7412355.125,1205.500\r\n"
    + "512345.678,7412355.125,1205.500\r\n512355.678,7412345.125,1205.500\r\n"
  after = "512345.678,7412345.125,1200.500\r512355.678,7412345.125,1210.500\r"
    + "512355.678,7412355.125,1210.500\r512345.678,7412355.125,1200.500\r"
  outline = "East,### ,North\n512345.678,7412345.125\n512345.678,7412355.125\n"
    + "512350.678,7412355.125\n512350.678,7412349.125\n512355.678,7412349.125\n"
    + "512355.678,7412345.125\n512345.678,7412345.125\n"
  with_files(before, after, outline, () => {
    expected = """
      Before    old   4 points, 2 triangles, longest side 14.143
      After     new   4 points, 2 triangles, longest side 14.143
      Boundary  edge  6 corners, 70.000 square units

      Cut   125.000 cubic units
      Fill   50.000 cubic units

      """
    expect run_command("old new edge") == CommandResult { stdout: expected }
  })
}

test "a line that isn't a point is named" with scenarios {
  (line, reason) = each(
    ("1 2", "expected 3 numbers (x, y and height), but found 2"),
    ("1 2 high", "column 3 isn't a number"),
    ("1e10 2 3", "column 1 is more than 4,000,000,000 from zero"),
  )

  with_files(pad_at_5, pad_ramp + line, pad_ell_edge, () => {
    expect run_command("old new edge") == withheld(["new:5: {reason}"])
  })
}

test "a numeric code or a change of form is named" with scenarios {
  (line, reason) = each(
    ("3,40,20,8,5", "column 5 isn't a code, as it doesn't begin with a letter"),
    ("3,40,20,8", "has 4 columns, but line 1 has 5"),
    ("40,20,8", "has 3 columns, but line 1 has 5"),
  )

  with_files(
    bench_at_10,
    "1,0,0,8,SPOT\n2,40,0,8,SPOT\n{line}\n4,0,20,8,SPOT\n",
    bench_edge,
    () => {
      expect run_command("old new edge") == withheld(["new:3: {reason}"])
    },
  )
}

// The third corner was meant to be (9.5, 10).
test "a decimal comma in a boundary withholds the volumes" with scenarios {
  with_files(pad_at_5, pad_ramp, "0,0\n10,0\n9,5,10\n0,10", () => {
    expect run_command("old new edge") == withheld(["edge:3: has 3 numbers, but line 1 has 2"])
  })
}

test "an uneven line is compared with the first point, and not with a header or a comment"
    with scenarios {
  with_files(plot_at_10, plot_at_9, "x,y\n0,0\n40,0\n39,5,30\n0,30\n", () => {
    expect run_command("old new edge") == withheld(["edge:4: has 3 numbers, but line 2 has 2"])
  })

  after = "# after the blast\n1,0,0,9,G\n2,40,0,9,G\n40,30,9\n4,0,30,9,G\n"
  with_files(plot_at_10, after, plot_edge, () => {
    expect run_command("old new edge") == withheld(["new:4: has 3 columns, but line 2 has 5"])
  })
}

test "a boundary with point numbers withholds the volumes" with scenarios {
  outline = each(
    "1,10,10\n2,90,10\n3,90,90\n4,10,90\n",
    "11,10,10\n12,90,10\n15,90,90\n20,10,90\n11,10,10\n",
  )

  with_files(square_at_10, square_at_8, outline, () => {
    expect run_command("old new edge") == withheld([
      "edge: the first column looks like point numbers: remove it, "
        + "or remove the third column if that holds heights",
    ])
  })
}

// Windows programs print a failed calculation as -1.#IND or 1.#QNAN, and spreadsheets as #N/A.
test "a value that's missing withholds the volumes" with scenarios {
  (after, outline, problem) = each(
    (pad_at_5 + "5 5 -1.#IND", pad_ell_edge, "new:5: column 3 isn't a number"),
    (pad_at_5 + "#REF!,5,2", pad_ell_edge, "new:5: column 1 isn't a number"),
    (pad_ramp, "NaN,NaN\n10,0\n10,10\n0,10", "edge:1: column 1 isn't a number"),
  )

  with_files(pad_at_5, after, outline, () => {
    expect run_command("old new edge") == withheld([problem])
  })
}

test "a spreadsheet's error doesn't make its line a comment" with scenarios {
  error = each("#SPILL!", "#ERROR!", "########")
  with_files(square_at_10, square_at_8, "0,0\n100,0\n{error},100\n0,100\n", () => {
    expect run_command("old new edge") == withheld(["edge:3: column 1 isn't a number"])
  })
}

test "a row of # before a tab doesn't make its line a comment" with scenarios {
  with_files(
    square_at_10,
    square_at_8.replace(",", "\t") + "########\t########\t5\n",
    square_edge,
    () => {
      expect run_command("old new edge") == withheld(["new:5: column 1 isn't a number"])
    },
  )
}

test "a first corner that's missing isn't taken for a header" with scenarios {
  first = each("NA,NA", "NULL,NULL", "+Inf,+Inf")
  with_files(square_at_10, square_at_8, "{first}\n100,0\n100,100\n0,100\n", () => {
    expect run_command("old new edge") == withheld(["edge:1: column 1 isn't a number"])
  })
}

test "a first point whose name has a comment in it isn't taken for a header" with scenarios {
  name = each("Peg #4", "Old peg #4")
  with_files(square_at_10, "{name},50,50,4,G\n" + square_coded_at(10), square_edge, () => {
    expect run_command("old new edge") == withheld(["new:1: column 1 isn't a number"])
  })
}

test "a first line with a column that was too narrow for its number isn't a header" with scenarios {
  with_files(plot_at_10, plot_at_9, "East,###,North\n" + plot_edge, () => {
    expect run_command("old new edge") == withheld(["edge:1: column 1 isn't a number"])
  })
}

const square_report = """
  Before    old   4 points, 2 triangles, longest side 141.422
  After     new   4 points, 2 triangles, longest side 141.422
  Boundary  edge  4 corners, 10000.000 square units

  Cut   20000.000 cubic units
  Fill      0.000 cubic units

  """

test "comments and headers that only look like errors or points are skipped" with scenarios {
  top = "########\n### Bench 4 ###\nEasting (m),Northing (m),Height (m) # mine grid\n"
  before = top + square_at_10 + "#50,50,0\n"
  after = "#4,50,50,4,G\n" + square_coded_at(8) + "#checked!\n"
  with_files(before, after, "East (m) North (m)\n" + square_edge.replace(",", " "), () => {
    expect run_command("old new edge") == CommandResult { stdout: square_report }
  })
}

test "a comment ends at a carriage return, and doesn't hide the points after it" with scenarios {
  with_files(pad_at_5, pad_at_5 + "# the pit\r5 5 2\r", "0 0\n10 0\n10 10\n0 10", () => {
    expect printed_totals("old new edge") == [100.0, 0.0]
  })
}

test "a missing height between tabs doesn't make a point of the name" with scenarios {
  after = square_coded_at(10, separator: "\t") + "Peg 4\t30\t30\t\tTOE\n"
  with_files(square_at_10, after, square_edge, () => {
    expect run_command("old new edge") == withheld(["new:5: has 4 columns, but line 1 has 5"])
  })
}

test "between tabs, columns may be aligned, and a name or a code may hold spaces" with scenarios {
  before = "0\t\t0\t\t10\n100\t0\t\t10\t\n\t100 \t 100\t10\n0 100 10\t# by hand\n"
  after = square_coded_at(10, separator: "\t") + "Peg 4\t30\t30\t7\tOLD TOE\n"
  with_files(before, after, square_edge, () => {
    expected = """
      Before    old   4 points, 2 triangles, longest side 141.422
      After     new   5 points, 4 triangles, longest side 100.000
      Boundary  edge  4 corners, 10000.000 square units

      Cut   10000.000 cubic units
      Fill      0.000 cubic units

      """
    expect run_command("old new edge") == CommandResult { stdout: expected }
  })
}

// Changes one byte of one file, or truncates the file there.
test "a damaged file gives either volumes or a reason" (which: u8, position: u8, new_byte: u8?)
    with scenarios {
  var files = [pad_at_5, pad_ramp, pad_ell_edge].map(text => copy text.bytes)
  edit damaged = files[which % 3]
  index = Int(position) % damaged.size
  if new_byte is some(byte) { damaged[index] = byte } else { damaged.truncate(index) }

  with_files(files[0], files[1], files[2], () => {
    outcome = run_command("old new edge")
    if outcome.exit_code == 0 {
      expect outcome.stdout.ends_with("cubic units\n") and outcome.stderr == ""
    } else {
      expect outcome.exit_code == 1 and outcome.stdout == "" and outcome.stderr.lines().size >= 2
    }
  })
}
