// Helpers that tests share.
import ./grid { Square }
import ./yard { Cloth, Piece, Yard }

pub fn at(column: grid.Column, row: grid.Row) -> Square { Square { column, row } }

// Builds a yard from a sketch of its lines, from the top. SSS is a sheet, and tt is a towel.
pub fn sketched(lines: [Str], mum: Square, dad: Square) -> Yard {
  var built = Yard.bare(mum, dad) else panic("the searchers share a square")
  for line, pegs in lines {
    var start = 0
    while start < pegs.size {
      if pegs[start] == '.' {
        start += 1
        continue
      }

      cloth: Cloth = if pegs[start] == 'S' { :sheet } else { :towel }
      built.hang(Piece { cloth, line, start })
      start += cloth.pegs
    }
  }

  built
}
