// Why an outline turns with its grain.
part of outline

// `after` is `before`, turned clockwise by a quarter.
pub spec fn is_turned(before: [u32?], after: [u32?], side: PictureSide) -> Bool {
  before.size == side * side and after.size == side * side and every row in 0..side {
    every column in 0..side { is_turned_at(before, after, side, column, row) }
  }
}

pub spec fn is_turned_at(
  before: [u32?],
  after: [u32?],
  side: PictureSide,
  column: Int,
  row: Int,
) -> Bool {
  after.get(column * side + side - 1 - row) == before.get(row * side + column)
}

// A quarter turn moves each gap with its pixel, and doesn't change its length.
pub proof fn gaps_turn(
  before: [u32?],
  after: [u32?],
  side: PictureSide,
  grain: u32,
  column: Int,
  row: Int,
) {
  require is_turned(before, after, side)
  require reach(side) < column < side - 1 - reach(side), reach(side) < row < side - 1 - reach(side)

  spec pixel = row * side + column
  spec moved = column * side + side - 1 - row
  claim if gaps(before, side, grain) returns first and gaps(after, side, grain) returns second {
    second[moved]?.squared() == first[pixel]?.squared()
  }

  if gaps(before, side, grain) returns first and gaps(after, side, grain) returns second {
    // Each picture's gap, once it's turned, leads to the edge in the other too. So neither is
    // shorter.
    if first[pixel] is some(gap) {
      spec x = column - gap.right
      spec y = row - gap.down
      edge_turns(before, after, side, grain, x, y)
      covers(second, side, x * side + side - 1 - y, -gap.down, gap.right)
    }

    if second[moved] is some(gap) {
      spec x = column - gap.down
      spec y = row + gap.right
      edge_turns(before, after, side, grain, x, y)
      covers(first, side, y * side + x, gap.down, -gap.right)
    }
  }
}

proof fn covers(found: [Gap?], side: PictureSide, pixel: Int, right: Int, down: Int) {
  require is_covered(found, side, pixel)
  require -reach(side) <= right <= reach(side), -reach(side) <= down <= reach(side)

  claim is_within(found, pixel + down * side + right, right * right + down * down)
}

proof fn edge_turns(
  before: [u32?],
  after: [u32?],
  side: PictureSide,
  grain: u32,
  column: Int,
  row: Int,
) {
  require is_turned(before, after, side), 0 < column < side - 1, 0 < row < side - 1

  claim is_edge(after, side, grain, column * side + side - 1 - row)
    == is_edge(before, side, grain, row * side + column)

  // The pixel and its four neighbors turn together.
  prove is_turned_at(before, after, side, column, row)
    and is_turned_at(before, after, side, column - 1, row)
    and is_turned_at(before, after, side, column + 1, row)
    and is_turned_at(before, after, side, column, row - 1)
    and is_turned_at(before, after, side, column, row + 1)
}
