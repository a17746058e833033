// Why a jump skips nothing, and can't overflow.
part of guide

spec fn strides_to(guide: Guide, point: Point) -> Int {
  (point.x - guide.from.x) * guide.sidestep.y - (point.y - guide.from.y) * guide.sidestep.x
}

// Strides and sidesteps reach every grid point.
proof fn is_whole_strides_away(guide: Guide, track: Int, point: Point) {
  require is_on_track(guide, track, point)
  claim point.x
    == guide.from.x + track * guide.sidestep.x + strides_to(guide, point) * guide.stride.x
  claim point.y
    == guide.from.y + track * guide.sidestep.y + strides_to(guide, point) * guide.stride.y
}

spec fn is_strides_from(guide: Guide, x: Int, y: Int, count: Int, point: Point) -> Bool {
  point.x == x + count * guide.stride.x and point.y == y + count * guide.stride.y
}

proof fn passes_pen(
  guide: Guide,
  x: Int,
  y: Int,
  count: Int,
  point: Point,
  pen: Point,
  squared: Int,
  to_pen: Int,
) {
  require is_strides_from(guide, x, y, count, point)
  require squared == guide.stride.x * guide.stride.x + guide.stride.y * guide.stride.y
  require to_pen == (pen.x - x) * guide.stride.x + (pen.y - y) * guide.stride.y
  claim (progress(guide, point) > progress(guide, pen)) == (count * squared > to_pen)
}

proof fn more_strides_go_further(
  guide: Guide,
  x: Int,
  y: Int,
  few: Int,
  near: Point,
  many: Int,
  far: Point,
) {
  require is_strides_from(guide, x, y, few, near),
    is_strides_from(guide, x, y, many, far),
    few <= many
  claim progress(guide, near) <= progress(guide, far)
}

proof fn stays_inside(
  entered: Int,
  count: Int,
  within: Int,
  start: Int,
  stride: Int,
  limits: Limits,
) {
  require entered <= count <= within, limits.low <= start + within * stride <= limits.high
  require not is_short_of(start + entered * stride, stride, limits)
  claim limits.low <= start + count * stride <= limits.high
}

proof fn bounds_product(a: Int, b: Int, most_a: Int, most_b: Int) {
  require a.abs() <= most_a, b.abs() <= most_b
  claim (a * b).abs() <= most_a * most_b
}

// No whole number is larger than its square.
proof fn bounds_by_square(distance: Int, stride: Int) {
  require distance.abs() <= 2 * grid_width
  claim (distance * stride).abs() <= 2 * grid_width * (stride * stride)

  prove stride.abs() <= stride * stride
}

proof fn bounds_quotient(number: Int, divisor: Int) {
  require divisor > 0, number.abs() <= 2 * grid_width * divisor
  claim number.floor_div(divisor).abs() <= 2 * grid_width
}
