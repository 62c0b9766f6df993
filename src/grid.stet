// The squares of the yard, and the steps between them. Row 0 is at the top of the screen.

pub const columns = 10
pub const rows = 6

pub type Column = Int where 0 <= it < columns
pub type Row = Int where 0 <= it < rows
pub data Square { column: Column, row: Row }

pub table Direction | columns: Int | rows: Int {
  up                | 0            | -1
  down              | 0            | 1
  left              | -1           | 0
  right             | 1            | 0
}

pub fn Direction.opposite(self) -> Direction {
  match self {
    :up => :down
    :down => :up
    :left => :right
    :right => :left
  }
}

// Returns every square, in reading order.
pub fn squares() -> List<Square> {
  claim every square: Square { result.has(square) }

  var all = List<Square>()
  for row in 0..rows {
    for column in 0..columns { all.push(Square { column, row }) }
  }

  all
}

pub fn Square.comes_before(self, other: Square) -> Bool {
  (@row, @column) < (other.row, other.column)
}

// Counts the steps to `other`, with no diagonals.
pub fn Square.distance(self, other: Square) -> Int {
  (@column - other.column).abs() + (@row - other.row).abs()
}

// Returns the next square that way, or none at the fence.
pub fn Square.toward(self, direction: Direction) -> Square? {
  column = try Column.of(@column + direction.columns)
  row = try Row.of(@row + direction.rows)
  Square { column, row }
}

// Returns which way `other` is, or none if it isn't the next square.
pub fn Square.direction_to(self, other: Square) -> Direction? {
  claim match result {
    some(direction) => @toward(direction) == other
    none => self == other or not is_step(self, other)
  }

  for direction in Direction.all {
    if @toward(direction) == other { return direction }
  }

  none
}

// The child and the dog keep still, or go one square up, down, left or right.
pub spec fn is_step(from: Square, to: Square) -> Bool {
  (from.row == to.row and -1 <= from.column - to.column <= 1)
    or (from.column == to.column and -1 <= from.row - to.row <= 1)
}

// Returns where the child or the dog can be after one step from here.
pub fn Square.steps(self) -> List<Square> {
  claim every to: Square { result.has(to) == is_step(self, to) }

  var steps: List<Square> = [self]
  for direction in Direction.all {
    if @toward(direction) is some(next) { steps.push(next) }
  }

  steps
}

// A value for each square.
pub type Grid<T> { cells: [[T; columns]; rows] }

pub fn Grid.filled<T: Plain>(value: T) -> Grid<T> { Grid { cells: [[value; columns]; rows] } }

pub fn Grid.at(self, square: Square) -> edit T { @cells[square.row][square.column] }
