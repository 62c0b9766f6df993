// Simple players for the scripts to measure the computer with. Each plays a seed's first round.
import random { Rng }
import /src/app { App, Side }
import /src/board { Picture }
import /src/grid { Square }
import /src/level { Level }
import /src/round { Round }
import /src/seeker
import /src/seeking { Seeking }
import /src/sight
import /src/yard { Move }

fn started(seed: u64, level: Level, side: Side) -> App {
  var state = App.new(seed)
  state.level = level
  state.start(side)
  state
}

// Hides until the round is over, as a player would. `choose` is given the picture and the squares
// within reach. Returns none if it starts in plain sight.
fn hide(seed: u64, level: Level, choose: fn(Picture, [Square]) -> Square) -> Round? {
  var state = started(seed, level, :hider)
  :choosing(offered) = state.stage else panic("a hider starts by choosing")
  var start = copy offered
  spot = choose(start.picture(), grid.squares())
  for _ in 0..grid.columns { start.aim_at(:left) }
  for _ in 0..spot.column { start.aim_at(:right) }
  for _ in 0..spot.row { start.aim_at(:down) }
  if start.picture().child != spot { panic("the spot that's offered is in the top row") }

  var game = try start.confirm()
  loop {
    game.play_computer(edit state.rng)
    if game.round.is_over() { return game.round }
    from = game.round.placing().child
    to = choose(game.picture(), from.steps())
    if from.direction_to(to) is some(direction) { game.aim_at(direction) }
    game.confirm(edit state.rng)
  }
}

// Hides on this square, and keeps still. Returns none if it's in plain sight.
pub fn keeping_still(seed: u64, level: Level, spot: Square) -> Round? {
  hide(seed, level, (_, _) => spot)
}

// Starts and steps by `dice`, and avoids the squares marked `!` whenever it can.
pub fn plain_hider(seed: u64, level: Level, edit dice: Rng) -> Round? {
  hide(seed, level, (picture, within_reach) => {
    view = sight.sight_in(picture.yard)
    allowed = within_reach.filter(square => view.at(square) is not :plain)
    unmarked = allowed.filter(square => not picture.risky.has(square))
    dice.choice(if unmarked.is_empty() { allowed } else { unmarked })
      else panic("it can at least keep still")
  })
}

// Seeks until the round is over. `aim` picks and aims each move, and is given the round's luck.
fn seek(seed: u64, level: Level, aim: fn(edit Seeking, edit Rng)) -> Round {
  var state = started(seed, level, :seeker)
  :seeking(fresh) = state.stage else panic("a seeker starts at once")
  var game = copy fresh
  while not game.round.is_over() {
    aim(edit game, edit state.rng)
    game.confirm(edit state.rng)
    game.play_computer(edit state.rng)
  }

  game.round
}

fn aim_move(edit game: Seeking, move: Move) {
  game.select(move.mover)
  game.aim_at(move.direction)
}

// Has Hard seek its own hider.
pub fn against_itself(seed: u64) -> Round {
  seek(seed, :hard, (edit game, edit rng) => {
    aim_move(edit game, seeker.choose_move(game.round.known, :hard, edit rng))
  })
}

// Makes the move that puts the most shaded squares in plain sight, and breaks ties by `dice`.
pub fn plain_seeker(seed: u64, level: Level, edit dice: Rng) -> Round {
  seek(seed, level, (edit game, edit _) => {
    shaded = game.picture().shaded
    var options = game.picture().yard.options()
    dice.shuffle(edit options)
    best = options.max_by(option => {
      view = sight.sight_in(option.1)
      shaded.count(square => view.at(square) is :plain)
    }) else panic("some washing can always slide")

    aim_move(edit game, best.0)
  })
}

// Takes a tip on every turn, which only Easy allows.
pub fn following_tips(seed: u64) -> Round {
  seek(seed, :easy, (edit game, edit _) => game.ask_for_tip())
}
