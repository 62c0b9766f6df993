// strength [SEEDS]
//
// Measures how well Hard seeks, and fails if any square is a refuge for a child who never
// moves, or if careful hiding doesn't pay. For README.md's figures, run it with 100 seeds:
//
//     stet build test/strength.stet -o tmp/strength && tmp/strength 100
import cli
import cores
import /src/grid
import /src/round { Round }
import ./players { against_itself, keeping_still }

// Measures how well Hard seeks.
data Options {
  seeds: Size = 40,  // how many seeds to try on each square
}

Options is cli.Cli { seeds as "SEEDS" }

data Tally { finds: Int, rounds: Int }

// Plays the seeds from 1 to `last_seed`, and counts those that give a round.
fn tally(last_seed: Int, play: fn(u64) -> Round?) -> Tally {
  var total = Tally { finds: 0, rounds: 0 }
  for seed in 1..=last_seed {
    ended = play(u64(seed)) else continue
    total.rounds += 1
    if ended.phase() is :found { total.finds += 1 }
  }

  total
}

fn main() -> u8 {
  options = cli.read<Options>("strength") catch e { return cli.report(e) }
  still = cores.map(
    grid.squares(),
    spot => tally(options.seeds, seed => keeping_still(seed, :hard, spot)),
  )
  Console.print("Finds of a child who keeps still, out of the rounds that can start on its square:")
  for row in still.chunks(grid.columns) {
    Console.print(row.map(each => "{each.finds}/{each.rounds}".pad_start(8)).join(""))
  }

  careful = tally(4 * options.seeds, seed => against_itself(seed))
  Console.print("Finds of its own hider: {careful.finds}/{careful.rounds}")

  refuges = still.count(each => 4 * each.finds < 3 * each.rounds)
  if refuges > 0 {
    Log.line("on {refuges} squares, keeping still wins more than a quarter of the time")
    return 1
  }

  if 4 * (careful.rounds - careful.finds) < careful.rounds {
    Log.line("careful hiding wins less than a quarter of the time")
    return 1
  }

  0
}
