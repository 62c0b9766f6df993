import random
import ./sketches { at, sketched }

// Draws a sight with o for plain, f for feet and . for hidden.
fn drawn(sight: Sight) -> List<Text> {
  var drawing = List.filled(grid.rows, Text())
  for square in grid.squares() {
    drawing[square.row].add(match sight.at(square) {
      :plain => "o"
      :feet => "f"
      :hidden => "."
    })
  }

  drawing
}

test "with nothing in the way, a searcher sees three squares each way" {
  expect drawn(sight_in(sketched([], at(0, 0), at(9, 5)))) == [
    "oooo......",
    "oooo......",
    "oooo..oooo",
    "oooo..oooo",
    "......oooo",
    "......oooo",
  ]
}

test "a sheet hides everything, even beyond a towel, and a towel shows feet" {
  scene = sketched(["SSSSSSSSS.", "tttttttttt", "..........", "SSSSSStttt"], at(1, 3), at(8, 3))
  expect drawn(sight_in(scene)) == [
    ".........f",
    "ffffffffff",
    "oooooooooo",
    "oooooooooo",
    ".....fffff",
    ".....fffff",
  ]
}

test "sliding a sheet opens a sightline" {
  closed = sketched(["SSSSSS.SSS"], at(0, 0), at(2, 0))
  expect drawn(sight_in(closed))[1] == ".........."
  opened = closed.after(yard.Move { mover: :piece(1), direction: :right })
  expect drawn(sight_in(opened))[1..3] == ["...ooo....", "....oo...."]
}

test "a sightline that only grazes edges gets through, but not where two pieces meet" {
  expect sight_in(sketched(["SSS.......", "....SSS..."], at(2, 0), at(9, 5))).at(at(4, 2)) is :plain
  expect sight_in(sketched(["SSSSSS...."], at(2, 0), at(9, 5))).at(at(3, 1)) is :hidden
  expect sight_in(sketched(["SSStt....."], at(2, 0), at(9, 5))).at(at(3, 1)) is :feet
}

// A slow model, in floats. A ray is stopped at a line if there's cloth just to each side of it.
fn modeled(scene: Yard, to: Square) -> Visibility {
  var best = Visibility.hidden
  for from in [scene.mum, scene.dad] {
    if (from.column - to.column).abs() > 3 or (from.row - to.row).abs() > 3 { continue }
    var meets_sheet = false, meets_cloth = false
    for line in min(from.row, to.row)..max(from.row, to.row) {
      along = (F64(line - from.row) + 0.5) / F64(to.row - from.row)
      x = F64(from.column) + 0.5 + along * F64(to.column - from.column)
      sides = [cloth_at(scene, line, x - 0.001), cloth_at(scene, line, x + 0.001)]
      if sides.all(side => side == :sheet) { meets_sheet = true }
      if sides.all(side => side is not none) { meets_cloth = true }
    }

    if not meets_cloth { return :plain }
    if not meets_sheet { best = :feet }
  }

  best
}

fn cloth_at(scene: Yard, line: Int, x: F64) -> Cloth? {
  for piece in scene.washing {
    width = if piece.cloth is :sheet { 3 } else { 2 }
    if piece.line == line and F64(piece.start) < x < F64(piece.start + width) { return piece.cloth }
  }

  none
}

test "sight agrees with a ray-casting model" (seed: u32, mum: Square, dad: Square) {
  var scene = Yard.bare(mum, dad) else return
  var rng = random.new(seed)
  for piece in yard.deal(edit rng).washing { scene.hang(piece) }
  sight = sight_in(scene)
  for square in grid.squares() { expect sight.at(square) == modeled(scene, square) }
}

test "two pairs of feet on one square look like one pair" {
  sight = sight_in(sketched(["tttttttttt"], at(0, 0), at(1, 0)))
  expect sighting(sight, Placing { child: at(2, 1), dog: at(2, 1) })
    == Sighting { child: none, dog: none, feet: [at(2, 1)] }
  expect sighting(sight, Placing { child: at(2, 1), dog: at(3, 0) })
    == Sighting { child: none, dog: at(3, 0), feet: [at(2, 1)] }
}
