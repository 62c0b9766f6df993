import ./sketches { at, two_sheets_and_a_towel }
import ./yard { Move }

// The child goes left, keeps still and goes up, and then its sheet is slid away. Also returns the
// shading that was shown after each look.
fn short_round() -> (Round, List<Set<Square>>) {
  scene = two_sheets_and_a_towel()
  var game = Round.new(scene, Placing { child: at(5, 3), dog: at(9, 5) })
  var shown: List<Set<Square>> = [game.known.shading()]
  for turn, child in [at(4, 3), at(4, 3), at(4, 2)] {
    game.seek(Move { mover: :searcher(:dad), direction: if turn == 1 { :left } else { :right } })
    shown.push(game.known.shading())
    game.step(Placing { child, dog: at(9, 5) })
    shown.push(game.known.shading())
  }

  game.seek(Move { mover: :piece(1), direction: :right })
  shown.push(game.known.shading())
  expect game.phase() is :found
  (game, shown)
}

test "it opens on the end, plays the route with the shading as it was, and stops" {
  (game, shown) = short_round()
  var replay = Replay.new(game)
  expect replay.picture().child == at(4, 2) and replay.moves_made() == 4

  route = [at(5, 3), at(5, 3), at(4, 3), at(4, 3), at(4, 3), at(4, 3), at(4, 2), at(4, 2)]
  for look, square in route {
    expect replay.motion is not :paused
    replay.play()
    expect replay.picture().child == square and replay.picture().shaded == shown[look]
  }

  expect replay.motion is :paused
}

test "the trail has an arrow for each square that the child has left so far" {
  var replay = Replay.new(short_round().0)
  expect replay.picture().trail
    == Map.of_pairs([(at(5, 3), Direction.left), (at(4, 3), Direction.up)])
  for _ in 0..6 { replay.play() }
  expect replay.picture().trail == Map.of_pairs([(at(5, 3), Direction.left)])
}

test "stepping pauses it, and stops at both ends" {
  var replay = Replay.new(short_round().0)
  replay.play()
  replay.forward()
  expect replay.at == 1 and replay.motion is :paused
  for _ in 0..7 { replay.forward() }
  expect replay.at == 7 and replay.motion is :paused
  replay.play_or_pause()
  expect replay.at == 0 and replay.motion is :playing
  replay.back()
  expect replay.at == 0 and replay.motion is :paused
}
