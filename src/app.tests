import ./board { Picture }
import ./seeker
import ./sight { Placing }
import ./yard { Yard }

// Plays up to this many turns of the round that has just been started.
fn App.play(edit self, turns: Int) {
  if @stage is :choosing(start) and start.confirm() is some(game) { @stage = :hiding(game) }
  var player = random.new(turns)
  for _ in 0..turns {
    match edit @stage {
      :seeking(game) => {
        move = seeker.choose_move(game.round.known, edit player)
        game.select(move.mover)
        game.aim_at(move.direction)
        game.confirm(edit @rng)
        game.play_computer(edit @rng)
      }
      :hiding(game) => {
        game.play_computer(edit @rng)
        game.confirm(edit @rng)
      }
      else => {}
    }
  }
}

// Returns the yard, where the child and the dog start, and the luck that's left for the round.
fn App.opening(self) -> (Picture, Placing?, u64) {
  var luck = copy @rng
  match @stage {
    :seeking(game) => (game.picture(), game.round.placing(), luck.next())
    :choosing(start) => (start.picture(), none, luck.next())
    else => panic("a round has just been started")
  }
}

type Turns = Int where 0 <= it <= 3

test "each round of a seed is new, and starts the same whatever was played before it" (
  seed: u64,
  earlier: [(Side, Turns); 2],
  side: Side,
) {
  var played = App.new(seed), untouched = App.new(seed), yards = List<Yard>()
  for (earlier_side, turns) in earlier {
    played.start(earlier_side)
    yards.push(played.opening().0.yard)
    played.play(turns)
    untouched.start(:seeker)
  }

  played.start(side)
  untouched.start(side)
  expect played.opening() == untouched.opening()
  expect not yards.has(played.opening().0.yard)
}
