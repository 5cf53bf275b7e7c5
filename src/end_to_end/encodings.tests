// Codes with accents, in UTF-8 and in Windows-1252.
import random
import server/scenarios { CommandResult, run_command }
import ../main { with_files, withheld }
import ./drawn { DrawnJob, DrawnSurvey, outline_text }
import ./sites { plot_edge, square_coded_at, square_edge }

const accented_string = "1,10,50,4,BÖK\n2,90,50,4,BÖK\n5,50,45,10,G\n6,50,55,10,G\n"

fn not_utf8(place: Str) -> CommandResult {
  withheld(["{place}: column 5 isn't UTF-8, which it has to be if a kind isn't plain ASCII"])
}

test "a breakline with an accent is followed in UTF-8, and refused in Windows-1252" with scenarios {
  survey = square_coded_at(10) + accented_string
  with_files(survey, survey.replace(",", "\t"), square_edge, () => {
    expected = """
      Before    old   8 points, 10 triangles, 1 breakline, longest side 100.000
      After     new   8 points, 10 triangles, 1 breakline, longest side 100.000
      Boundary  edge  4 corners, 10000.000 square units

      Cut   0.000 cubic units
      Fill  0.000 cubic units

      """
    expect run_command("--breaklines BÖK old new edge") == CommandResult { stdout: expected }

    scenarios.write_file("old", survey.bytes.replace("Ö", [0xd6]))
    expect run_command("--breaklines BÖK old new edge") == not_utf8("old:5")
    expect run_command("--breaklines G,BÖK new old edge") == not_utf8("old:5")
  })
}

test "a kind is known in Windows-1252 even if its bytes there pass for UTF-8" with scenarios {
  survey = square_coded_at(10) + accented_string.replace("BÖK", "VÝŠKA1")
  with_files(survey.bytes.replace("ÝŠ", [0xdd, 0x8a]), survey, square_edge, () => {
    expect run_command("--breaklines VÝŠKA old new edge") == not_utf8("old:5")
  })
}

test "a code in valid UTF-8 is refused if its bytes spell a kind in Windows-1252" with scenarios {
  before = "1,0,0,10,VÝŠKA1\n2,40,0,10,G\n3,40,30,10,VÝŠKA1\n4,0,30,10,G\n"
  with_files(before, before.replace("ÝŠ", "\u{74a}"), plot_edge, () => {
    expect run_command("--breaklines VÝŠKA old new edge") == not_utf8("new:1")
  })
}

// Some of these bytes side by side, such as those of Ý and Š, happen to be valid UTF-8 too.
table Accent | text: Str | saved: u8 {
  o_umlaut   | "Ö"       | 0xd6
  y_acute    | "Ý"       | 0xdd
  s_caron    | "Š"       | 0x8a
  sharp_s    | "ß"       | 0xdf
  squared    | "²"       | 0xb2
  e_acute    | "é"       | 0xe9
  euro       | "€"       | 0x80
  y_umlaut   | "Ÿ"       | 0x9f
}

// Some accents, in UTF-8 and in Windows-1252.
fn both_encodings(accents: [Accent]) -> (Text, List<u8>) {
  (accents.map(accent => accent.text).join(""), accents.map(accent => accent.saved))
}

test "saving a survey as Windows-1252 may withhold the volumes, but never changes them" (
  seed: Int,
  first: Accent,
  second: Accent?,
) with scenarios {
  var rng = random.new(seed)
  drawn = DrawnJob(edit rng)
  before = DrawnSurvey(edit rng, drawn.before, may_cross: false)
  after = DrawnSurvey(edit rng, drawn.after, may_cross: false)
  (accents, saved) = both_encodings(if second is some(next) { [first, next] } else { [first] })
  [old_text, new_text] = [before, after].map(survey => {
    "Name,E,N,H{accents},Code # {accents}\n"
      + survey.text([0, 0, 0]).replace("TOE", "T{accents}E").replace("\nP", "\nP{accents}")
  }) else panic("two surveys")

  with_files(old_text, new_text, outline_text(drawn.outline, [0, 0, 0]), () => {
    for option in ["", "--breaklines CREST", "--breaklines CREST,T{accents}E"] {
      scenarios.write_file("new", new_text)
      expected = run_command("old new edge {option}")
      scenarios.write_file("new", new_text.bytes.replace(accents, saved))
      outcome = run_command("old new edge {option}")
      expect expected.exit_code == 0
      if option.contains(accents) {
        expect outcome.exit_code == 1 and outcome.stdout == "" and outcome.stderr.contains("UTF-8")
      } else {
        expect outcome == expected
      }
    }
  })
}
