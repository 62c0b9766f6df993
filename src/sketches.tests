// Yards, moves and rounds that tests share.
import ./grid { Direction, Square }
import ./knowledge { Knowledge }
import ./round { Round }
import ./sight { Placing }
import ./yard { Cloth, Move, Piece, Searcher, Yard }

pub fn at(column: grid.Column, row: grid.Row) -> Square { Square { column, row } }

pub fn walk(searcher: Searcher, direction: Direction) -> Move {
  Move { mover: :searcher(searcher), direction }
}

pub fn slide(index: Size, direction: Direction) -> Move { Move { mover: :piece(index), direction } }

// Builds a yard from a sketch of its lines, from the top. SSS is a sheet, and tt is a towel.
pub fn sketched(lines: [Str], mum: Square, dad: Square) -> Yard {
  var built = Yard.bare(mum, dad) else panic("the searchers share a square")
  for line, pegs in lines {
    var start = 0
    while start < pegs.size {
      if pegs[start] == '.' {
        start += 1
        continue
      }

      cloth: Cloth = if pegs[start] == 'S' { :sheet } else { :towel }
      built.hang(Piece { cloth, line, start })
      start += cloth.pegs
    }
  }

  built
}

// The searchers are in the top row. Mum is behind the second sheet, which can slide either way.
pub fn two_sheets_and_a_towel() -> Yard { sketched(["SSS.SSS.tt"], at(4, 0), at(0, 0)) }

// The searchers see the top row plainly, and only feet in the second.
pub fn towel_yard() -> Yard { sketched(["tttttttttt", "SSSSSSSSS."], at(2, 0), at(6, 0)) }

// Returns a round as it stands at each look, while Mum walks to and fro, and the child and the dog
// take these routes through the towel yard.
pub fn looks_along(child: [Square], dog: [Square]) -> List<Round> {
  var game = Round.new(towel_yard(), Placing { child: child[0], dog: dog[0] })
  var stages: List<Round> = [game]
  for turn in 1..child.size {
    game.seek(walk(:mum, if turn % 2 == 0 { :right } else { :left }))
    stages.push(game)
    game.step(Placing { child: child[turn], dog: dog[turn] })
    stages.push(game)
  }

  stages
}

// Counts the shaded squares that are in plain sight in this yard. The tests judge the computer by
// this, so it stays apart from seeker.stet's own count.
pub fn shaded_in_sight(known: Knowledge, scene: Yard) -> Int {
  view = sight.sight_in(scene)
  known.shading().count(square => view.at(square) is :plain)
}
