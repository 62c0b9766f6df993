// Helpers that tests share.
import ./grid { Square }
import ./round { Round }
import ./sight { Placing }
import ./yard { Cloth, Move, Piece, Yard }

pub fn at(column: grid.Column, row: grid.Row) -> Square { Square { column, row } }

// Builds a yard from a sketch of its lines, from the top. SSS is a sheet, and tt is a towel.
pub fn sketched(lines: [Str], mum: Square, dad: Square) -> Yard {
  var built = Yard.bare(mum, dad) else panic("the searchers share a square")
  for line, pegs in lines {
    var start = 0
    while start < pegs.size {
      if pegs[start] == '.' {
        start += 1
        continue
      }

      cloth: Cloth = if pegs[start] == 'S' { :sheet } else { :towel }
      built.hang(Piece { cloth, line, start })
      start += cloth.pegs
    }
  }

  built
}

// Returns a round as it stands at each look, while Mum walks to and fro, and the child and the dog
// take these routes. The searchers see the top row plainly, and only feet in the second.
pub fn looks_along(child: [Square], dog: [Square]) -> List<Round> {
  scene = sketched(["tttttttttt", "SSSSSSSSS."], at(2, 0), at(6, 0))
  var game = Round.new(scene, Placing { child: child[0], dog: dog[0] })
  var stages: List<Round> = [game]
  for turn in 1..child.size {
    game.seek(Move {
      mover: :searcher(:mum),
      direction: if turn % 2 == 0 { :right } else { :left },
    })

    stages.push(game)
    game.step(Placing { child: child[turn], dog: dog[turn] })
    stages.push(game)
  }

  stages
}
