// levels [TRIES]
//
// Measures each level on the first rounds of the seeds 1 to 200, and fails if one is too hard or
// too easy. A plain player's luck sways its wins, so it has several tries. For README.md's figures,
// give it 20:
//
//     stet build test/levels.stet -o tmp/levels && tmp/levels 20
import cli
import cores
import random { Rng }
import /src/grid { Square }
import /src/level { Level }
import ./players

const default_tries = 2

// Measures each level.
data Options {
  tries: Size = default_tries,  // how often each plain player plays the 200 rounds
}

Options is cli.Cli { tries as "TRIES" }

const seeds = 200

// Returns the number of wins in each try.
fn wins(tries: Size, is_win: fn(u64, edit Rng) -> Bool) -> List<Int> {
  all_seeds = List.filled_by(seeds, index => u64(index + 1))
  List.filled_by(tries, index => {
    results = cores.map(all_seeds, seed => {
      // The round's own luck is the seed's stream 0.
      var dice = random.stream(seed, index + 1)
      is_win(seed, edit dice)
    })

    results.count(is_won => is_won)
  })
}

// Easy's range binds every try. Medium's binds the mean, and each of the tries that run by default.
fn is_in_range(level: Level, tries: [Int]) -> Bool {
  match level {
    :easy => tries.all(won => won >= 130)
    :medium => 80 * tries.size <= tries.sum() <= 110 * tries.size
      and tries.first_items(default_tries).all(won => 80 <= won <= 110)
    :hard => true
  }
}

// Prints a level's figures, and returns what's wrong with them.
fn measure(level: Level, tries: Size) -> List<Text> {
  seeking = wins(tries, (seed, edit dice) => {
    players.plain_seeker(seed, level, edit dice).phase() is :found
  })

  hiding = wins(tries, (seed, edit dice) => {
    players.plain_hider(seed, level, edit dice)?.phase() == :stayed_hidden
  })

  corners = [Square { column: 0, row: 0 }, Square { column: grid.columns - 1, row: 0 }]
  still = corners.flat_map(corner => wins(1, (seed, edit _) => {
    players.keeping_still(seed, level, corner)?.phase() == :stayed_hidden
  }))

  Console.print("{level.title}, wins in {seeds} rounds:")
  Console.print("  the plain seeker: {seeking}")
  Console.print("  the plain hider: {hiding}")
  Console.print("  keeping still at the top left, and the top right: {still}")

  var faults = List<Text>()
  if not is_in_range(level, seeking) { faults.push("the plain seeker's wins are out of range") }

  if not is_in_range(level, hiding) { faults.push("the plain hider's wins are out of range") }

  if still.any(in_corner => hiding.any(won => in_corner >= won)) {
    faults.push("keeping still in a corner does as well as the plain hider")
  }

  if level is :easy {
    with_tips = wins(1, (seed, edit _) => players.following_tips(seed).phase() is :found)[0]
    Console.print("  a seeker who follows every tip: {with_tips}")
    if seeking.any(won => with_tips <= won) { faults.push("tips don't beat the plain seeker") }
  }

  faults
}

fn main() -> u8 {
  options = cli.read<Options>("levels") catch e { return cli.report(e) }
  var code: u8 = 0
  for level in Level.all {
    for fault in measure(level, options.tries) {
      Log.line("on {level.title}, {fault}")
      code = 1
    }
  }

  code
}
