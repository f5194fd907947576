// Why the lanes that add up products may wrap on the way, and still give the exact sum.
part of packed_squares

spec fn product_at(xs: [Int], ys: [Int], i: Int) -> Int {
  opaque

  (xs.get(i) else 0) * (ys.get(i) else 0)
}

spec fn dot(xs: [Int], ys: [Int], end: Int) -> Int {
  if end <= 0 { 0 } else { dot(xs, ys, end - 1) + product_at(xs, ys, end - 1) }
}

spec fn ones_for(count: Int) -> List<Int> {
  opaque

  claim result.size == max(count, 0) and every one in result { one == 1 }

  range_list(0, count).map(_ => 1)
}

spec fn are_within(xs: [Int], limit: Int) -> Bool {
  every x in xs { -limit <= x <= limit }
}

// What one of the 32 lanes gets from the first so many rows, which is two products from each.
spec fn lane_sum(xs: [Int], ys: [Int], lane: Int, rows: Int) -> Int {
  decreases rows

  if rows <= 0 { return 0 }
  at = row_size * (rows - 1) + 2 * lane
  lane_sum(xs, ys, lane, rows - 1) + product_at(xs, ys, at) + product_at(xs, ys, at + 1)
}

spec fn is_wrapped(lane: i32, exact: Int) -> Bool {
  opaque

  (exact - lane) % (1 << 32) == 0
}

// These are one half's lanes, after the rows from `start` up to `end`.
spec fn has_sums(lanes: Lanes, xs: [Int], ys: [Int], half: Int, start: Int, end: Int) -> Bool {
  opaque

  every k in 0..16 {
    is_wrapped(
      lanes[k],
      lane_sum(xs, ys, 16 * half + k, end) - lane_sum(xs, ys, 16 * half + k, start),
    )
  }
}

// So many of the two halves have had the row at `end` too.
spec fn have_sums(
  halves: [Lanes; 2],
  xs: [Int],
  ys: [Int],
  start: Int,
  end: Int,
  done: Int,
) -> Bool {
  has_sums(halves[0], xs, ys, 0, start, end + Int(done > 0))
    and has_sums(halves[1], xs, ys, 1, start, end + Int(done > 1))
}

spec fn is_row_of(row: [i16; 32], xs: [Int], word: Int) -> Bool {
  every k in 0..32 { xs.get(32 * word + k) == Int(row[k]) }
}

spec fn with_products(sum: i32, x: [i16; 32], y: [i16; 32], k: Int) -> i32 {
  require 0 <= k < 16

  sum +% (i32(i32(x[2 * k]) * i32(y[2 * k])) +% i32(i32(x[2 * k + 1]) * i32(y[2 * k + 1])))
}

spec fn adds_products(before: Lanes, after: Lanes, x: [i16; 32], y: [i16; 32]) -> Bool {
  opaque

  every k in 0..16 { after[k] == with_products(before[k], x, y, k) }
}

proof fn row_is_added(
  before: Lanes,
  after: Lanes,
  x: [i16; 32],
  y: [i16; 32],
  xs: [Int],
  ys: [Int],
  half: Int,
  start: Int,
  row: Int,
) {
  require row >= 0, has_sums(before, xs, ys, half, start, row), adds_products(before, after, x, y)
  require is_row_of(x, xs, 2 * row + half), is_row_of(y, ys, 2 * row + half)

  about has_sums(before, xs, ys, half, start, row), adds_products(before, after, x, y)
  claim has_sums(after, xs, ys, half, start, row + 1)
}

proof fn product_is_bounded(xs: [Int], ys: [Int], x_limit: Int, y_limit: Int, i: Int) {
  require x_limit >= 0, y_limit >= 0, are_within(xs, x_limit), are_within(ys, y_limit)
  claim product_at(xs, ys, i).abs() <= x_limit * y_limit and product_at(xs, xs, i) >= 0
}

proof fn lane_is_bounded(
  xs: [Int],
  ys: [Int],
  x_limit: Int,
  y_limit: Int,
  lane: Int,
  start: Int,
  end: Int,
) {
  require x_limit >= 0,
    y_limit >= 0,
    are_within(xs, x_limit),
    are_within(ys, y_limit),
    0 <= start <= end
  decreases end
  claim (lane_sum(xs, ys, lane, end) - lane_sum(xs, ys, lane, start)).abs()
    <= 2 * (end - start) * (x_limit * y_limit)
  claim lane_sum(xs, xs, lane, start) <= lane_sum(xs, xs, lane, end)

  if start < end {
    lane_is_bounded(xs, ys, x_limit, y_limit, lane, start, end - 1)
    product_is_bounded(xs, ys, x_limit, y_limit, row_size * (end - 1) + 2 * lane)
    product_is_bounded(xs, ys, x_limit, y_limit, row_size * (end - 1) + 2 * lane + 1)
  }
}

// The total of the first so many lanes.
spec fn lanes_total(xs: [Int], ys: [Int], lanes: Int, rows: Int) -> Int {
  decreases lanes

  if lanes <= 0 {
    0
  } else {
    lanes_total(xs, ys, lanes - 1, rows) + lane_sum(xs, ys, lanes - 1, rows)
  }
}

proof fn lanes_take_row(xs: [Int], ys: [Int], lanes: Int, row: Int) {
  require lanes >= 0, row >= 0
  decreases lanes
  claim lanes_total(xs, ys, lanes, 0) == 0
  claim lanes_total(xs, ys, lanes, row + 1) - lanes_total(xs, ys, lanes, row)
    == dot(xs, ys, row_size * row + 2 * lanes) - dot(xs, ys, row_size * row)

  if lanes > 0 { lanes_take_row(xs, ys, lanes - 1, row) }
}

// Each product goes to just one lane.
proof fn lanes_take_all(xs: [Int], ys: [Int], rows: Int) {
  require rows >= 0
  decreases rows
  claim lanes_total(xs, ys, 32, rows) == dot(xs, ys, row_size * rows)

  lanes_take_row(xs, ys, 32, max(rows - 1, 0))
  if rows > 0 { lanes_take_all(xs, ys, rows - 1) }
}

spec fn sum_of_eight(xs: [Int]) -> Int {
  require xs.size == 8

  xs[0] + xs[1] + xs[2] + xs[3] + xs[4] + xs[5] + xs[6] + xs[7]
}

spec fn sum_of_lanes(lanes: Lanes) -> Int { sum_of_eight(lanes[..8]) + sum_of_eight(lanes[8..]) }

proof fn lanes_are_exact(
  lanes: Lanes,
  xs: [Int],
  ys: [Int],
  x_limit: Int,
  y_limit: Int,
  half: Int,
  rows: Int,
) {
  require x_limit >= 0, y_limit >= 0, are_within(xs, x_limit), are_within(ys, y_limit)
  require 0 <= rows <= max_count / row_size,
    2 * (max_count / row_size) * (x_limit * y_limit) < 1 << 31
  require half >= 0, has_sums(lanes, xs, ys, half, 0, rows)
  claim sum_of_lanes(lanes)
    == lanes_total(xs, ys, 16 * half + 16, rows) - lanes_total(xs, ys, 16 * half, rows)

  prove every k in 0..16 { lanes[k] == lane_sum(xs, ys, 16 * half + k, rows) } by {
    lane_is_bounded(xs, ys, x_limit, y_limit, 16 * half + k, 0, rows)
  }
}

proof fn halves_add_up(
  halves: [Lanes; 2],
  xs: [Int],
  ys: [Int],
  x_limit: Int,
  y_limit: Int,
  rows: Int,
) {
  require x_limit >= 0, y_limit >= 0, are_within(xs, x_limit), are_within(ys, y_limit)
  require 0 <= rows <= max_count / row_size,
    2 * (max_count / row_size) * (x_limit * y_limit) < 1 << 31
  require have_sums(halves, xs, ys, 0, rows, 0)
  claim sum_of_lanes(halves[0]) + sum_of_lanes(halves[1]) == dot(xs, ys, row_size * rows)

  lanes_are_exact(halves[0], xs, ys, x_limit, y_limit, 0, rows)
  lanes_are_exact(halves[1], xs, ys, x_limit, y_limit, 1, rows)
  lanes_take_all(xs, ys, rows)
}

spec fn unsigned_pair(lanes: Lanes, k: Int) -> Int {
  require 0 <= k < 8

  Int(u32.wrap(lanes[2 * k])) + u32.wrap(lanes[2 * k + 1])
}

// Each wide lane has the squares of four narrow ones, from so many rows.
spec fn are_widened(wide: [Int; 8], xs: [Int], rows: Int) -> Bool {
  every k in 0..8 {
    0 <= wide[k] <= rows << 34
      and wide[k]
        == lane_sum(xs, xs, 2 * k, rows)
          + lane_sum(xs, xs, 2 * k + 1, rows)
          + lane_sum(xs, xs, 2 * k + 16, rows)
          + lane_sum(xs, xs, 2 * k + 17, rows)
  }
}

proof fn square_is_exact(
  lanes: Lanes,
  xs: [Int],
  reach: Int,
  half: Int,
  k: Int,
  start: Int,
  end: Int,
) {
  require reach >= 0,
    are_within(xs, reach),
    0 <= start <= end,
    (end - start) * (reach * reach) < 1 << 31
  require 0 <= k < 16, has_sums(lanes, xs, xs, half, start, end)

  spec exact = lane_sum(xs, xs, 16 * half + k, end) - lane_sum(xs, xs, 16 * half + k, start)
  claim u32.wrap(lanes[k]) == exact

  lane_is_bounded(xs, xs, reach, reach, 16 * half + k, start, end)
}

proof fn squares_are_widened(
  before: [Int; 8],
  after: [Int; 8],
  halves: [Lanes; 2],
  xs: [Int],
  reach: Int,
  start: Int,
  end: Int,
) {
  require 1 <= reach <= max_reach, are_within(xs, reach), 0 <= start < end <= max_count / row_size
  require end - start <= max((1 << 31) / (reach * reach + 1), 1)
  require are_widened(before, xs, start), have_sums(halves, xs, xs, start, end, 0)
  require every k in 0..8 {
    after[k] == before[k] +% unsigned_pair(halves[0], k) +% unsigned_pair(halves[1], k)
  }

  claim are_widened(after, xs, end)

  prove every k in 0..8 {
    after[k] == before[k] + unsigned_pair(halves[0], k) + unsigned_pair(halves[1], k)
      and after[k]
        == lane_sum(xs, xs, 2 * k, end)
          + lane_sum(xs, xs, 2 * k + 1, end)
          + lane_sum(xs, xs, 2 * k + 16, end)
          + lane_sum(xs, xs, 2 * k + 17, end)
  } by {
    square_is_exact(halves[0], xs, reach, 0, 2 * k, start, end)
    square_is_exact(halves[0], xs, reach, 0, 2 * k + 1, start, end)
    square_is_exact(halves[1], xs, reach, 1, 2 * k, start, end)
    square_is_exact(halves[1], xs, reach, 1, 2 * k + 1, start, end)
  }
}

proof fn widened_add_up(wide: [Int; 8], xs: [Int], rows: Int) {
  require rows >= 0, are_widened(wide, xs, rows)
  claim sum_of_eight(wide) == dot(xs, xs, row_size * rows)

  lanes_take_all(xs, xs, rows)
}
