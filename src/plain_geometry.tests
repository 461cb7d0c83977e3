// The rule for neighborhoods, written the slow and obvious way for tests to compare with.

// Whether the line between two cells' centers touches a third cell's square. It does unless the
// square is beyond one of its ends, or has all four corners on one side of it.
fn touches(from: (Int, Int), to: (Int, Int), square: (Int, Int)) -> Bool {
  if not min(from.0, to.0) <= square.0 <= max(from.0, to.0) { return false }
  if not min(from.1, to.1) <= square.1 <= max(from.1, to.1) { return false }
  sides = [(-1, -1), (-1, 1), (1, -1), (1, 1)].map(((down, across)) => {
    corner = (2 * (square.0 - from.0) + down, 2 * (square.1 - from.1) + across)
    corner.0 * (to.1 - from.1) - corner.1 * (to.0 - from.0)
  })

  not (sides.all(side => side > 0) or sides.all(side => side < 0))
}

// Cells are given as (row, column).
pub fn are_neighbors(from: (Int, Int), to: (Int, Int), squared: Int, sea: [(Int, Int)]) -> Bool {
  (from.0 - to.0).pow(2) + (from.1 - to.1).pow(2) <= squared
    and not sea.any(square => touches(from, to, square))
}
