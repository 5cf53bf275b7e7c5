// Why two spans that are moved together meet or cross just if they did before.
part of span

pub proof fn meetings_move(a: Span, b: Span, moved_a: Span, moved_b: Span, shift: Shift) {
  require a.moves_to(moved_a, shift), b.moves_to(moved_b, shift)
  claim a.meets(b) == moved_a.meets(moved_b)
  claim a.crosses(b) == moved_a.crosses(moved_b)

  // Each end of one keeps its side of the other's line.
  prove a.sides_taken(b) == moved_a.sides_taken(moved_b)
  prove b.sides_taken(a) == moved_b.sides_taken(moved_a)
}
