// The files that tests share, on four sites. Each name begins with its site. A level survey's name
// ends with its height, and a boundary's with "edge".

// The pad is 10 by 10, with spaces between its columns. Its ramp rises from 0 to 10, going east.
pub const pad_at_5 = "0 0 5\n10 0 5\n10 10 5\n0 10 5\n"
pub const pad_ramp = "0 0 0\n10 0 10\n10 10 10\n0 10 0\n"
pub const pad_ell_edge = "0 0\n10 0\n10 4\n5 4\n5 10\n0 10\n"

// The plot is 40 by 30. When it's tilted, it rises from 9 to 11, going east.
pub const plot_at_9 = "0,0,9\n40,0,9\n40,30,9\n0,30,9\n"
pub const plot_at_10 = "0,0,10\n40,0,10\n40,30,10\n0,30,10\n"
pub const plot_at_11 = "0,0,11\n40,0,11\n40,30,11\n0,30,11\n"
pub const plot_tilted = "0,0,9\n40,0,11\n40,30,11\n0,30,9\n"
pub const plot_crossed_toes = "1,0,0,10,TOE1\n2,40,0,10,TOE01\n3,40,30,10,TOE1\n4,0,30,10,TOE01\n"

// The whole plot, its two halves, and a small pit that's inside the west one.
pub const plot_edge = "0,0\n40,0\n40,30\n0,30\n"
pub const plot_west_edge = "0,0\n20,0\n20,30\n0,30\n"
pub const plot_east_edge = "20,0\n40,0\n40,30\n20,30\n"
pub const plot_pit_edge = "2,2\n8,2\n8,8\n2,8\n"

// The bench is 40 by 20. Its face climbs from a toe at y = 6 to a crest at y = 10.
pub const bench_at_10 = "0,0,10\n40,0,10\n40,20,10\n0,20,10\n"
pub const bench_edge = "0,0\n40,0\n40,20\n0,20\n"

pub const bench_face = """
  Point,East,North,Height,Code
  1,0,6,0,TOE
  2,0,10,10,CREST
  3,20,6,0,TOE
  4,40,10,10,CREST
  5,40,6,0,TOE
  6,20,12,10,SPOT
  7,0,0,0,TOES
  8,40,0,0,toe
  STN1,0,20,10,
  STN2,40,20,10,
  """

// The square is 100 by 100.
pub const square_at_8 = "0,0,8\n100,0,8\n100,100,8\n0,100,8\n"
pub const square_at_10 = "0,0,10\n100,0,10\n100,100,10\n0,100,10\n"
pub const square_edge = "0,0\n100,0\n100,100\n0,100\n"

pub const square_grid_at_10 =
  "0,0,10\n0,50,10\n0,100,10\n50,0,10\n50,50,10\n50,100,10\n" + "100,0,10\n100,50,10\n100,100,10\n"

// An L along two of the square's sides, and a boundary in its crook, where nothing was shot.
pub const square_ell_at_8 = "0,0,8\n100,0,8\n100,10,8\n10,10,8\n10,100,8\n0,100,8\n"
pub const square_crook_edge = "20,20\n50,20\n50,50\n20,50\n"

pub fn square_coded_at(height: Int, separator: Str = ",") -> Text {
  text = "p1,0,0,{height},G\np2,100,0,{height},G\np3,100,100,{height},G\np4,0,100,{height},G\n"
  text.replace(",", separator)
}
