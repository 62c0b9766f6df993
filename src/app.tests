import ./board { Picture }
import ./seeker
import ./sight { Placing }
import ./yard { Yard }

// Plays up to this many turns of the round that has just been started.
fn App.play(edit self, turns: Int) {
  if @stage is :choosing(start) and start.confirm() is some(game) { @stage = :hiding(game) }
  var player = random.new(turns)
  for _ in 0..turns {
    match edit @stage {
      :seeking(game) => {
        move = seeker.choose_move(game.round.known, :hard, edit player)
        game.select(move.mover)
        game.aim_at(move.direction)
        game.confirm(edit @rng)
        game.play_computer(edit @rng)
      }
      :hiding(game) => {
        game.play_computer(edit @rng)
        game.confirm(edit @rng)
      }
      else => {}
    }
  }
}

// Returns the yard, where the child and the dog start, and the luck that's left for the round.
fn App.opening(self) -> (Picture, Placing?, u64) {
  var luck = copy @rng
  match @stage {
    :seeking(game) => (game.picture(), game.round.placing(), luck.next())
    :choosing(start) => (start.picture(), none, luck.next())
    else => panic("a round has just been started")
  }
}

type Turns = Int where 0 <= it <= 3

test "each round of a seed is new, and starts the same on any level, whatever came before" (
  seed: u64,
  earlier: [(Side, Level, Turns); 2],
  side: Side,
  level: Level,
) {
  var played = App.new(seed), untouched = App.new(seed), yards = List<Yard>()
  for (earlier_side, earlier_level, turns) in earlier {
    played.level = earlier_level
    played.start(earlier_side)
    yards.push(played.opening().0.yard)
    played.play(turns)
    untouched.start(:seeker)
  }

  played.level = level
  played.start(side)
  untouched.start(side)
  expect played.opening() == untouched.opening()
  expect not yards.has(played.opening().0.yard)
}

// Returns every move and step of the round that's being played.
fn App.history(self) -> Text {
  played = match @stage {
    :seeking(game) => game.round
    :hiding(game) => game.round
    else => panic("a round is being played")
  }

  "{played.known.looks.map(look => look.event)} {played.route}"
}

// The checksums were recorded before there were levels.
test "on Hard, the first two rounds of the seeds 1 to 20 go as they always have" {
  set_time_limit(120s)
  (side, recorded) = each((Side.seeker, 767805143), (Side.hider, 956905063))
  var checksum = 0
  for seed in 1..=20 {
    var state = App.new(u64(seed))
    state.level = :hard
    for _ in 0..2 {
      state.start(side)
      state.play(round.turns)
      for byte in state.history().bytes { checksum = (257 * checksum + byte) % 1_000_000_007 }
    }
  }

  expect checksum == recorded
}
