// Why the shortcuts in `Region.integrals` give the sums of its triangles and its columns.
part of region

spec fn exact_determinant(a: Vertex, b: Vertex, c: Vertex) -> Int {
  (ax, ay, aw) = (a.x.value(), a.y.value(), a.w.value())
  (bx, by, bw) = (b.x.value(), b.y.value(), b.w.value())
  (cx, cy, cw) = (c.x.value(), c.y.value(), c.w.value())
  ax * (by * cw - bw * cy) + ay * (bw * cx - bx * cw) + aw * (bx * cy - by * cx)
}

proof fn area_is_determinant(a: Vertex, b: Vertex, c: Vertex) {
  require a.w.value() > 0, b.w.value() > 0, c.w.value() > 0

  spec (aw, bw, cw) = (a.w.value(), b.w.value(), c.w.value())
  spec scaled = Ratio { top: exact_determinant(a, b, c), bottom: bw * cw }
  claim scaled.over(2 * aw).equals(triangle_area(a, b, c))

  spec left = b.east().minus(a.east()).times(c.north().minus(a.north()))
  spec right = b.north().minus(a.north()).times(c.east().minus(a.east()))
  difference_reduces(left, right, exact_determinant(a, b, c), aw, bw * cw)
}

proof fn difference_reduces(left: Ratio, right: Ratio, top: Int, apex: Int, rest: Int) {
  require apex > 0, rest > 0, left.bottom == apex * apex * rest, right.bottom == left.bottom
  require left.top - right.top == top * apex
  claim Ratio { top, bottom: rest }.over(2 * apex).equals(left.minus(right).over(2))
}

// The sum of three heights, times the w of each vertex.
spec fn scaled_heights(a: Vertex, b: Vertex, c: Vertex, height: Slope) -> Int {
  (aw, bw, cw) = (a.w.value(), b.w.value(), c.w.value())
  height.at(a).top * bw * cw + (height.at(b).top * cw + height.at(c).top * bw) * aw
}

proof fn column_is_term(a: Vertex, b: Vertex, c: Vertex, height: Slope, term: Ratio) {
  require a.w.value() > 0, b.w.value() > 0, c.w.value() > 0

  spec (aw, bw, cw) = (a.w.value(), b.w.value(), c.w.value())
  spec heights = scaled_heights(a, b, c, height)

  require term.top == exact_determinant(a, b, c) * heights, term.bottom == bw * cw * bw * cw

  claim term.over(6 * aw * aw).equals(column_volume(a, b, c, height))

  spec area = Ratio { top: exact_determinant(a, b, c), bottom: bw * cw }.over(2 * aw)
  spec mean = height.at(a).plus(height.at(b)).plus(height.at(c)).over(3)
  area_is_determinant(a, b, c)
  ratio.equal_products(area, mean, triangle_area(a, b, c), mean)

  // So the term is that very product, top and bottom.
  prove mean.top == heights
  prove term.over(6 * aw * aw) == area.times(mean)
}

proof fn halves_add_up(terms: [Fraction], half: Int) {
  require 0 <= half <= terms.size
  claim exact_sum(terms[..half]).plus(exact_sum(terms[half..])) == exact_sum(terms)

  if half < terms.size { halves_add_up(terms[..terms.size - 1], half) }
}

// A divisor that all the terms share can be left until the end.
proof fn add_term(sum: Ratio, term: Ratio, divisor: Int, total: Ratio, column: Ratio) {
  require divisor > 0, sum.over(divisor).equals(total), term.over(divisor).equals(column)
  claim sum.plus(term).over(divisor).equals(total.plus(column))
}

// The sums are the area and the volume of a fan, but for the factors that all their terms share.
spec fn is_fan_so_far(area: Ratio, volume: Ratio, edges: [Edge], height: Slope) -> Bool {
  w = edges[0].start.w.value()
  area.over(2 * w).equals(area_of(edges))
    and volume.over(6 * w * w).equals(volume_over(edges, height))
}

proof fn fan_grows(
  area: Ratio,
  volume: Ratio,
  base: Ratio,
  column: Ratio,
  edges: [Edge],
  height: Slope,
) {
  require edges.size >= 3, edges[0].start.w.value() > 0

  spec last = edges.size - 1
  spec (a, b, c) = (edges[0].start, edges[last - 1].start, edges[last].start)
  spec w = a.w.value()

  require is_fan_so_far(area, volume, edges[..last], height)
  require base.over(2 * w).equals(triangle_area(a, b, c))
  require column.over(6 * w * w).equals(column_volume(a, b, c, height))

  claim is_fan_so_far(area.plus(base), volume.plus(column), edges, height)

  // Each sum gains the fan's last triangle.
  add_term(area, base, 2 * w, area_of(edges[..last]), triangle_area(a, b, c))
  add_term(
    volume,
    column,
    6 * w * w,
    volume_over(edges[..last], height),
    column_volume(a, b, c, height),
  )
}
