import ./grid { Square }
import ./round { Round }
import ./sight { Placing }
import ./sketches { at, sketched }
import ./yard { Move }

fn round_with(child: Square, dog: Square) -> Round {
  Round.new(sketched(["tttttttt.."], at(2, 0), at(3, 0)), Placing { child, dog })
}

fn first_seen(child: Square, dog: Square) -> Text {
  what_was_seen(round_with(child, dog).known.latest())
}

test "the child's feet and the dog's are told the same way" {
  expect first_seen(at(2, 1), at(9, 5)) == "Feet! But whose?"
  expect first_seen(at(9, 5), at(2, 1)) == "Feet! But whose?"
  expect first_seen(at(2, 1), at(2, 1)) == "Feet! But whose?"
  expect first_seen(at(2, 1), at(3, 1)) == "Two lots of feet!"
  expect first_seen(at(2, 1), at(0, 0)) == "Feet, and not the dog's!"
  expect first_seen(at(9, 5), at(0, 0)) == "Only the dog to be seen."
}

test "feet that were seen before the step stay in the turn's story" {
  var game = round_with(at(2, 3), at(9, 5))
  game.seek(Move { mover: :piece(3), direction: :right })
  expect tell_turn(game.known.looks) == ["Towel D slid right. Feet! But whose?"]
  game.step(Placing { child: at(2, 4), dog: at(9, 5) })
  expect tell_turn(game.known.looks) == [
    "Towel D slid right. Feet! But whose?",
    "The kid took a secret step, or kept still. Nobody to be seen.",
  ]
}
