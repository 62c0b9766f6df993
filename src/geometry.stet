// What a sightline should show, in exact geometry. This is never built: sight.stet is proved to
// agree with it, so it shares none of that code.
import ./grid { Square }
import ./sight { Visibility }
import ./yard { Piece, Yard, hangs_on }

// What the two searchers see of a square, between them.
pub spec fn visibility(scene: Yard, square: Square) -> Visibility {
  opaque
  (by_mum, by_dad) = (seen_from(scene, scene.mum, square), seen_from(scene, scene.dad, square))
  if by_mum is :plain or by_dad is :hidden { by_mum } else { by_dad }
}

// Within three squares, it takes a sheet to hide everything, and any washing hides all but feet.
pub spec fn seen_from(scene: Yard, from: Square, to: Square) -> Visibility {
  if (from.column - to.column).abs() > 3 or (from.row - to.row).abs() > 3 { return :hidden }
  if is_cut_off(scene, from, to, by_sheets: true) { return :hidden }
  if is_cut_off(scene, from, to, by_sheets: false) { :feet } else { :plain }
}

spec fn is_cut_off(scene: Yard, from: Square, to: Square, by_sheets: Bool) -> Bool {
  any line in min(from.row, to.row)..max(from.row, to.row) {
    is_stopped(scene, from, to, line, by_sheets)
  }
}

// Says that there's washing on every peg of this line that the sightline touches.
pub spec fn is_stopped(scene: Yard, from: Square, to: Square, line: Int, by_sheets: Bool) -> Bool {
  every column in 0..grid.columns {
    if touches(from, to, line, column) { is_hung(scene.washing, line, column, by_sheets) }
  }
}

pub spec fn is_hung(washing: [Piece], line: Int, column: Int, by_sheets: Bool) -> Bool {
  any piece in washing {
    hangs_on(piece, line, column) and (piece.cloth is :sheet or not by_sheets)
  }
}

// Says that the straight line between the middles of two squares touches this peg, if only at its
// edge. That's so unless both of the peg's ends are on the same side of it.
pub spec fn touches(from: Square, to: Square, line: Int, column: Int) -> Bool {
  opaque
  (left, right) = (side(from, to, column, line + 1), side(from, to, column + 1, line + 1))
  min(left, right) <= 0 <= max(left, right)
}

// The sign of this cross product says which side of the sightline a corner of the grid is on.
spec fn side(from: Square, to: Square, x: Int, y: Int) -> Int {
  (to.row - from.row) * (2 * (x - from.column) - 1)
    - (to.column - from.column) * (2 * (y - from.row) - 1)
}
