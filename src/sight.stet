// Sightlines, and what the searchers see along them.
import ./geometry { is_hung, is_stopped, seen_from, touches }
import ./grid { Column, Grid, Square }
import ./yard { Cloth, Line, Move, Piece, Yard }

// How many squares away a searcher can see, counting a diagonal as one.
pub const range = 3

// How much shows of whoever stands on a square.
pub table Visibility | rank: Int {
  hidden             | 0
  feet               | 1
  plain              | 2
}

fn clearer(a: Visibility, b: Visibility) -> Visibility {
  if a.rank >= b.rank { a } else { b }
}

pub fn dimmer(a: Visibility, b: Visibility) -> Visibility {
  if a.rank <= b.rank { a } else { b }
}

table visibility_behind(cloth: Cloth) -> Visibility {
  :sheet => :hidden
  :towel => :feet
}

pub type Sight = Grid<Visibility>

// What shows through each peg of each line.
type Pegs = [[Visibility; grid.columns]; yard.lines]

// Returns the better of the two searchers' views of each square.
pub fn sight_in(scene: Yard) -> Sight {
  claim every square: Square { result.at(square) == geometry.visibility(scene, square) }

  pegs = pegs_in(scene)
  var sight = Grid.filled(Visibility.hidden)
  add_view(edit sight, pegs, scene.mum, proof_only(scene))
  add_view(edit sight, pegs, scene.dad, proof_only(scene))
  sight
}

spec fn are_pegs_of(pegs: Pegs, washing: [Piece]) -> Bool {
  every line in 0..yard.lines {
    every column in 0..grid.columns {
      (pegs[line][column] is :hidden) == is_hung(washing, line, column, by_sheets: true)
        and (pegs[line][column] is not :plain) == is_hung(washing, line, column, by_sheets: false)
    }
  }
}

fn pegs_in(scene: Yard) -> Pegs {
  claim are_pegs_of(result, scene.washing)

  var pegs: Pegs = [[:plain; grid.columns]; yard.lines]
  for piece in scene.washing {
    for column in piece.start..piece.end() {
      pegs[piece.line][column] = visibility_behind(piece.cloth)
    }
  }

  pegs
}

// Adds what a searcher sees from this square.
fn add_view(edit sight: Sight, pegs: Pegs, from: Square, scene: ProofOnly<Yard>) {
  proved require are_pegs_of(pegs, scene.washing)
  claim every square: Square {
    sight.at(square) == clearer((old sight).at(square), seen_from(scene, from, square))
  }

  for row in max(from.row - range, 0)..min(from.row + range + 1, grid.rows) {
    for column in max(from.column - range, 0)..min(from.column + range + 1, grid.columns) {
      invariant every square: Square {
        sight.at(square)
          == if square.row < row or (square.row == row and square.column < column) {
            clearer((old sight).at(square), seen_from(scene, from, square))
          } else {
            (old sight).at(square)
          }
      }

      to = Square { column, row }
      sight.at(to) = clearer(sight.at(to), along_sightline(pegs, from, to, scene))
    }
  }
}

// Follows the straight line between the middles of two squares. Where that passes exactly between
// two pegs, it takes the clearer one.
fn along_sightline(pegs: Pegs, from: Square, to: Square, scene: ProofOnly<Yard>) -> Visibility {
  proved require are_pegs_of(pegs, scene.washing)
  proved require (from.column - to.column).abs() <= 3 and (from.row - to.row).abs() <= 3
  claim result == seen_from(scene, from, to)

  var visibility = Visibility.plain
  top = min(from.row, to.row)
  for line in top..max(from.row, to.row) {
    invariant (visibility is :hidden)
      == any above in top..line { is_stopped(scene, from, to, above, by_sheets: true) }
    invariant (visibility is not :plain)
      == any above in top..line { is_stopped(scene, from, to, above, by_sheets: false) }

    (left, right) = pegs_met(from, to, line)
    through = clearer(pegs[line][left], pegs[line][right])
    visibility = dimmer(visibility, through)
  }

  visibility
}

// Returns the two pegs that a sightline passes exactly between, or else the one that it meets,
// twice.
fn pegs_met(from: Square, to: Square, line: Line) -> (Column, Column) {
  proved require min(from.row, to.row) <= line < max(from.row, to.row)
  claim every column in 0..grid.columns {
    touches(from, to, line, column) == (column == result.0 or column == result.1)
  } by {
    cases from.row
    cases line
  }

  // The sightline meets this line `offset / scale` pegs from its left post.
  (top, bottom) = if from.row <= to.row { (from, to) } else { (to, from) }
  (crossings, crossing) = (bottom.row - top.row, line - top.row)
  scale = 2 * crossings
  offset = (2 * top.column + 1) * crossings + (bottom.column - top.column) * (2 * crossing + 1)
  ((offset - 1) / scale, offset / scale)
}

// Says that after some legal move, this square is in plain sight.
pub spec fn can_be_uncovered(scene: Yard, square: Square) -> Bool {
  any move: Move {
    any after: Yard {
      yard.is_legal(scene, move)
        and yard.is_moved(scene, move, after)
        and geometry.visibility(after, square) is :plain
    }
  }
}

// Marks the squares that the seeker's next move could bring into plain sight, or keep there.
pub fn at_risk(scene: Yard) -> Grid<Bool> {
  claim every square: Square { result.at(square) == can_be_uncovered(scene, square) }

  squares = grid.squares()
  options = scene.options()
  var risky = Grid.filled(false)
  for done, (_, after) in options {
    invariant every square: Square {
      risky.at(square)
        == any option in options[..done] { geometry.visibility(option.1, square) is :plain }
    }

    sight = sight_in(after)
    spec before = risky
    for marked, square in squares {
      invariant every other: Square {
        risky.at(other)
          == (before.at(other) or (squares[..marked].has(other) and sight.at(other) is :plain))
      }

      if sight.at(square) is :plain { risky.at(square) = true }
    }
  }

  risky
}

// Where the child and the dog are. They may share a square.
pub data Placing { child: Square, dog: Square }

// All that the searchers see at one moment. `feet` is in reading order and has no repeats, so it
// doesn't give away whose they are, or that two pairs share a square.
pub data Sighting { child: Square?, dog: Square?, feet: List<Square> }

pub fn sighting(sight: Sight, placing: Placing) -> Sighting {
  claim result.child == if sight.at(placing.child) is :plain { placing.child } else { none }
  claim result.dog == if sight.at(placing.dog) is :plain { placing.dog } else { none }
  claim every square: Square {
    result.feet.has(square)
      == (sight.at(square) is :feet and (square == placing.child or square == placing.dog))
  }

  Placing { child, dog } = placing
  (first, second) = if child.comes_before(dog) { (child, dog) } else { (dog, child) }
  var feet = List<Square>()
  if sight.at(first) is :feet { feet.push(first) }
  if sight.at(second) is :feet and second != first { feet.push(second) }

  Sighting {
    child: if sight.at(child) is :plain { child } else { none },
    dog: if sight.at(dog) is :plain { dog } else { none },
    feet,
  }
}

// Unless one of them is in plain sight, the child and the dog could swap places unnoticed.
pub proof fn feet_do_not_say_whose(sight: Sight, a: Square, b: Square) {
  require sight.at(a) is not :plain, sight.at(b) is not :plain

  claim sighting(sight, Placing { child: a, dog: b })
    == sighting(sight, Placing { child: b, dog: a })
}

// One hidden square looks just like another.
pub proof fn hidden_squares_show_nothing(sight: Sight, a: Square, b: Square, dog: Square) {
  require sight.at(a) is :hidden, sight.at(b) is :hidden

  claim sighting(sight, Placing { child: a, dog }) == sighting(sight, Placing { child: b, dog })
}
