// What everyone can see: the washing on its lines and the two searchers, and the moves that the
// seeker can make with them.
import random { Rng }
import ./grid { Column, Direction, Square }

// Line n runs between rows n and n + 1, and has a peg for each column.
pub const lines = grid.rows - 1
pub type Line = Int where 0 <= it < lines

pub table Cloth | pegs: Int | title: Str {
  sheet         | 3         | "Sheet"
  towel         | 2         | "Towel"
}

// A piece of washing. It hangs from `start`, rightward.
pub data Piece { cloth: Cloth, line: Line, start: Column }

// Returns the column just past the piece's right edge.
pub fn Piece.end(self) -> Int {
  claim result == @start + if @cloth is :sheet { 3 } else { 2 }

  @start + @cloth.pegs
}

fn Piece.covers(self, line: Int, column: Int) -> Bool {
  @line == line and @start <= column < @end()
}

// The claims use this, so that they don't share a slip in `covers` or `overlaps`.
pub spec fn hangs_on(piece: Piece, line: Int, column: Int) -> Bool {
  piece.line == line and piece.start <= column and column < piece.end()
}

fn Piece.overlaps(self, other: Piece) -> Bool {
  @line == other.line and @start < other.end() and other.start < @end()
}

pub table Searcher | title: Str {
  mum              | "Mum"
  dad              | "Dad"
}

// What the seeker can move. A piece is named by its position in `Yard.washing`.
pub type Mover = searcher(Searcher) | piece(Size)
pub data Move { mover: Mover, direction: Direction }

// Why a move can't be made.
pub type Blocked = fence | washing | searcher | post | off_the_line | no_such_piece

pub type Yard {
  pub readonly washing: List<Piece>,
  pub readonly mum: Square,
  pub readonly dad: Square,
}
  // Washing stays between the posts, no peg holds two pieces, and no square holds two searchers.
  claim every piece in @washing { piece.end() <= grid.columns }
  claim every a in 0..@washing.size {
    every b in 0..@washing.size { a == b or not @washing[a].overlaps(@washing[b]) }
  }
  claim @mum != @dad

// No peg holds two pieces.
pub proof fn washing_never_overlaps(yard: Yard, a: Size, b: Size, line: Int, column: Int) {
  require a < b < yard.washing.size

  claim not (hangs_on(yard.washing[a], line, column) and hangs_on(yard.washing[b], line, column))
}

// Returns a yard with bare lines, or none if the searchers would share a square.
pub fn Yard.bare(mum: Square, dad: Square) -> Yard? {
  if mum == dad { none } else { Yard { washing: [], mum, dad } }
}

pub fn Yard.hang(edit self, piece: Piece) {
  if piece.end() > grid.columns { fail Blocked.post }
  if @washing.any(other => other.overlaps(piece)) { fail Blocked.washing }
  @washing.push(piece)
}

pub fn Yard.square_of(self, searcher: Searcher) -> Square {
  match searcher {
    :mum => @mum
    :dad => @dad
  }
}

pub fn Yard.movers(self) -> List<Mover> {
  claim every mover: Mover {
    result.has(mover) == if mover is :piece(index) { index < @washing.size } else { true }
  }

  var movers: List<Mover> = [:searcher(:mum), :searcher(:dad)]
  for index in 0..@washing.size { movers.push(:piece(index)) }
  movers
}

// Says that `after` is `before` with just this move made: one square for a searcher, never through
// washing, or one peg along its line for a piece.
pub spec fn is_moved(before: Yard, move: Move, after: Yard) -> Bool {
  match move.mover {
    :searcher(:mum) => is_walked(before, before.mum, move.direction, after.mum)
      and after.dad == before.dad
      and after.washing == before.washing
    :searcher(:dad) => is_walked(before, before.dad, move.direction, after.dad)
      and after.mum == before.mum
      and after.washing == before.washing
    :piece(index) => after.mum == before.mum
      and after.dad == before.dad
      and index < before.washing.size
      and after.washing.size == before.washing.size
      and is_slid(before.washing[index], move.direction, after.washing[index])
      and every other in 0..before.washing.size {
        other == index or after.washing[other] == before.washing[other]
      }
  }
}

pub proof fn a_move_has_one_outcome(before: Yard, move: Move, after: Yard) {
  require is_moved(before, move, after)

  claim every other: Yard {
    if is_moved(before, move, other) { identical(other, after) }
  }
}

spec fn is_walked(yard: Yard, from: Square, direction: Direction, to: Square) -> Bool {
  grid.is_step(from, to)
    and to != from
    and to.column == from.column + direction.columns
    and to.row == from.row + direction.rows
    and every piece in yard.washing {
      from.row == to.row or not hangs_on(piece, min(from.row, to.row), from.column)
    }
}

spec fn is_slid(before: Piece, direction: Direction, after: Piece) -> Bool {
  after.cloth == before.cloth
    and after.line == before.line
    and ((direction is :left and after.start == before.start - 1)
      or (direction is :right and after.start == before.start + 1))
}

// Says that nothing is in the way of this move.
pub spec fn is_legal(yard: Yard, move: Move) -> Bool {
  match move.mover {
    :searcher(:mum) => can_walk(yard, yard.mum, move.direction, other: yard.dad)
    :searcher(:dad) => can_walk(yard, yard.dad, move.direction, other: yard.mum)
    :piece(index) => index < yard.washing.size and match move.direction {
      :left => is_bare(yard, yard.washing[index].line, yard.washing[index].start - 1)
      :right => is_bare(yard, yard.washing[index].line, yard.washing[index].end())
      :up | :down => false
    }
  }
}

spec fn can_walk(yard: Yard, from: Square, direction: Direction, other: Square) -> Bool {
  (column, row) = (from.column, from.row)
  match direction {
    :left => column > 0 and (column - 1 != other.column or row != other.row)
    :right => column + 1 < grid.columns and (column + 1 != other.column or row != other.row)
    :up => is_bare(yard, row - 1, column) and (column != other.column or row - 1 != other.row)
    :down => is_bare(yard, row, column) and (column != other.column or row + 1 != other.row)
  }
}

// Says that there's such a peg, and that nothing hangs on it.
spec fn is_bare(yard: Yard, line: Int, column: Int) -> Bool {
  0 <= line < lines
    and 0 <= column < grid.columns
    and every piece in yard.washing { not hangs_on(piece, line, column) }
}

// Returns the yard as it would be after this move.
pub fn Yard.after(self, move: Move) -> Yard {
  claim succeeds == is_legal(self, move)
  claim if succeeds { is_moved(self, move, result) }

  match move.mover {
    :searcher(:mum) => Yard { ..self, mum: @walked(@mum, move.direction) }
    :searcher(:dad) => Yard { ..self, dad: @walked(@dad, move.direction) }
    :piece(index) => {
      var washing = @washing
      piece = @slid(index, move.direction)
      washing[index] = piece
      Yard { ..self, washing }
    }
  }
}

fn Yard.walked(self, from: Square, direction: Direction) -> Square {
  to = from.toward(direction) else fail Blocked.fence
  line = min(from.row, to.row)
  if from.row != to.row and @washing.any(piece => piece.covers(line, from.column)) {
    fail Blocked.washing
  }

  if to == @mum or to == @dad { fail Blocked.searcher }
  to
}

fn Yard.slid(self, index: Size, direction: Direction) -> Piece {
  piece = @washing.get(index) else fail Blocked.no_such_piece
  if direction is :up | :down { fail Blocked.off_the_line }
  start = Column.of(piece.start + direction.columns) else fail Blocked.post
  slid = Piece { ..piece, start }
  if slid.end() > grid.columns { fail Blocked.post }
  for other_index, other in @washing {
    if other_index != index and other.overlaps(slid) { fail Blocked.washing }
  }

  slid
}

spec fn offers(options: [(Move, Yard)], move: Move) -> Bool {
  any option in options { option.0 == move }
}

// Returns each legal move, with the yard that it leads to.
pub fn Yard.options(self) -> List<(Move, Yard)> {
  claim every option in result {
    is_legal(self, option.0) and is_moved(self, option.0, option.1)
  }

  claim every move: Move {
    if is_legal(self, move) { offers(result, move) }
  }

  var options = List<(Move, Yard)>()
  movers = @movers()
  for done, mover in movers {
    for tried, direction in Direction.all {
      invariant every move: Move {
        if is_legal(self, move)
            and (movers[..done].has(move.mover)
              or (move.mover == mover and Int(move.direction) < tried)) {
          offers(options, move)
        }
      }

      move = Move { mover, direction }
      after = @after(move) catch _ { continue }
      options.push((move, after))
    }
  }

  options
}

// Hangs out a new wash, with the searchers by the house. Every line gets three pieces and has pegs
// to spare, so there's always something to slide.
pub fn deal(edit rng: Rng) -> Yard {
  mum = Square { column: 2, row: grid.rows - 1 }
  dad = Square { column: grid.columns - 3, row: grid.rows - 1 }
  var yard = Yard { washing: [], mum, dad }
  for line in 0..lines {
    // Each none is a bare peg.
    var load: List<Cloth?> = [:sheet, :towel, if rng.below(3) == 0 { :towel } else { :sheet }]
    load.grow_by(grid.columns - load.sum(item => item?.pegs else 1), none)
    rng.shuffle(edit load)

    var start = 0
    for item in load {
      if item is some(cloth) {
        yard.hang(Piece { cloth, line, start }) catch _ { panic("a load fits on its line") }
      }

      start += item?.pegs else 1
    }
  }

  yard
}
