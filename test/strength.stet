// strength [SEEDS]
//
// Measures how well the computer seeks, and fails if any square is a refuge for a child who never
// moves, or if careful hiding doesn't pay. For README.md's figures, run it with 100 seeds:
//
//     stet build test/strength.stet -o tmp/strength && tmp/strength 100
import cli
import cores
import /src/app { App }
import /src/grid { Square }
import /src/round { Round }
import /src/seeker

// Measures how well the computer seeks.
data Options {
  seeds: Size = 40,  // how many seeds to try on each square
}

Options is cli.Cli { seeds as "SEEDS" }

// Hides on this square as a player would, and keeps still. Returns none if it's in plain sight.
fn keeping_still(seed: u64, spot: Square) -> Round? {
  var state = App.new(seed)
  state.start(:hider)
  :choosing(offered) = state.stage else panic("a hider starts by choosing")
  var start = copy offered
  for _ in 0..grid.columns { start.aim_at(:left) }
  for _ in 0..spot.column { start.aim_at(:right) }
  for _ in 0..spot.row { start.aim_at(:down) }
  if start.picture().child != spot { panic("the spot that's offered is in the top row") }

  var game = try start.confirm()
  while not game.round.is_over() {
    game.play_computer(edit state.rng)
    game.confirm(edit state.rng)
  }

  game.round
}

// Has the computer seek its own hider.
fn against_itself(seed: u64) -> Round {
  var state = App.new(seed)
  state.start(:seeker)
  :seeking(started) = state.stage else panic("a seeker starts at once")
  var game = copy started
  while not game.round.is_over() {
    move = seeker.choose_move(game.round.known, edit state.rng)
    game.select(move.mover)
    game.aim_at(move.direction)
    game.confirm(edit state.rng)
    game.play_computer(edit state.rng)
  }

  game.round
}

data Tally { finds: Int, rounds: Int }

// Plays the seeds from 1 to `last_seed`, and counts those that give a round.
fn tally(last_seed: Int, play: fn(u64) -> Round?) -> Tally {
  var total = Tally { finds: 0, rounds: 0 }
  for seed in 1..=last_seed {
    ended = play(u64(seed)) else continue
    total.rounds += 1
    if ended.phase() is :found { total.finds += 1 }
  }

  total
}

fn main() -> u8 {
  options = cli.read<Options>("strength") catch e { return cli.report(e) }
  still = cores.map(grid.squares(), spot => tally(options.seeds, seed => keeping_still(seed, spot)))
  Console.print("Finds of a child who keeps still, out of the rounds that can start on its square:")
  for row in still.chunks(grid.columns) {
    Console.print(row.map(each => "{each.finds}/{each.rounds}".pad_start(8)).join(""))
  }

  careful = tally(4 * options.seeds, seed => against_itself(seed))
  Console.print("Finds of its own hider: {careful.finds}/{careful.rounds}")

  refuges = still.count(each => 4 * each.finds < 3 * each.rounds)
  if refuges > 0 {
    Log.line("on {refuges} squares, keeping still wins more than a quarter of the time")
    return 1
  }

  if 4 * (careful.rounds - careful.finds) < careful.rounds {
    Log.line("careful hiding wins less than a quarter of the time")
    return 1
  }

  0
}
