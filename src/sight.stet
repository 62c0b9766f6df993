// Sightlines, and what the searchers see along them.
import ./grid { Grid, Square }
import ./yard { Cloth, Yard }

// How many squares away a searcher can see, counting a diagonal as one.
pub const range = 3

// How much shows of whoever stands on a square.
pub table Visibility | rank: Int {
  hidden             | 0
  feet               | 1
  plain              | 2
}

fn clearer(a: Visibility, b: Visibility) -> Visibility {
  if a.rank >= b.rank { a } else { b }
}

pub fn dimmer(a: Visibility, b: Visibility) -> Visibility {
  if a.rank <= b.rank { a } else { b }
}

table visibility_behind(cloth: Cloth) -> Visibility {
  :sheet => :hidden
  :towel => :feet
}

pub type Sight = Grid<Visibility>

// What shows through each peg of each line.
type Pegs = [[Visibility; grid.columns]; yard.lines]

// Returns the better of the two searchers' views of each square.
pub fn sight_in(scene: Yard) -> Sight {
  var pegs: Pegs = [[:plain; grid.columns]; yard.lines]
  for piece in scene.washing {
    for column in piece.start..piece.end() {
      pegs[piece.line][column] = visibility_behind(piece.cloth)
    }
  }

  var sight = Grid.filled(Visibility.hidden)
  for from in [scene.mum, scene.dad] {
    for row in max(from.row - range, 0)..min(from.row + range + 1, grid.rows) {
      for column in max(from.column - range, 0)..min(from.column + range + 1, grid.columns) {
        to = Square { column, row }
        sight.at(to) = clearer(sight.at(to), along_sightline(pegs, from, to))
      }
    }
  }

  sight
}

// Follows the straight line between the middles of two squares. Where that passes exactly between
// two pegs, it takes the clearer one.
fn along_sightline(pegs: Pegs, from: Square, to: Square) -> Visibility {
  (top, bottom) = if from.row <= to.row { (from, to) } else { (to, from) }
  crossings = bottom.row - top.row
  var visibility = Visibility.plain
  for crossing in 0..crossings {
    // The sightline meets this line `offset / scale` pegs from its left post.
    scale = 2 * crossings
    offset = (2 * top.column + 1) * crossings + (bottom.column - top.column) * (2 * crossing + 1)
    line = pegs[top.row + crossing]
    visibility = dimmer(visibility, clearer(line[(offset - 1) / scale], line[offset / scale]))
  }

  visibility
}

// Marks the squares that the seeker's next move could bring into plain sight, or keep there.
pub fn at_risk(scene: Yard) -> Grid<Bool> {
  squares = grid.squares()
  var risky = Grid.filled(false)
  for (_, after) in scene.options() {
    sight = sight_in(after)
    for square in squares {
      if sight.at(square) is :plain { risky.at(square) = true }
    }
  }

  risky
}

// Where the child and the dog are. They may share a square.
pub data Placing { child: Square, dog: Square }

// All that the searchers see at one moment. `feet` is in reading order and has no repeats, so it
// doesn't give away whose they are, or that two pairs share a square.
pub data Sighting { child: Square?, dog: Square?, feet: List<Square> }

pub fn sighting(sight: Sight, placing: Placing) -> Sighting {
  claim result.child == if sight.at(placing.child) is :plain { placing.child } else { none }
  claim result.dog == if sight.at(placing.dog) is :plain { placing.dog } else { none }
  claim every square: Square {
    result.feet.has(square)
      == (sight.at(square) is :feet and (square == placing.child or square == placing.dog))
  }

  Placing { child, dog } = placing
  (first, second) = if child.comes_before(dog) { (child, dog) } else { (dog, child) }
  var feet = List<Square>()
  if sight.at(first) is :feet { feet.push(first) }
  if sight.at(second) is :feet and second != first { feet.push(second) }

  Sighting {
    child: if sight.at(child) is :plain { child } else { none },
    dog: if sight.at(dog) is :plain { dog } else { none },
    feet,
  }
}

// Unless one of them is in plain sight, the child and the dog could swap places unnoticed.
pub proof fn feet_do_not_say_whose(sight: Sight, a: Square, b: Square) {
  require sight.at(a) is not :plain, sight.at(b) is not :plain

  claim sighting(sight, Placing { child: a, dog: b })
    == sighting(sight, Placing { child: b, dog: a })
}

// One hidden square looks just like another.
pub proof fn hidden_squares_show_nothing(sight: Sight, a: Square, b: Square, dog: Square) {
  require sight.at(a) is :hidden, sight.at(b) is :hidden

  claim sighting(sight, Placing { child: a, dog }) == sighting(sight, Placing { child: b, dog })
}
