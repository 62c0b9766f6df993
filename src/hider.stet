// The computer as the child, and the dog. Like a player who hides, it can see the whole yard.
import random { Rng }
import ./geometry
import ./grid { Square }
import ./level { Level, lapses }
import ./sight
import ./yard { Yard }

// What the child thinks of a square. The whim keeps it from being predictable.
const risk_cost = 100
const feet_cost = 20
const way_out_worth = 7
const max_whim = 16

// The start is part of the deal, so it's the same on every level.
pub fn choose_start(scene: Yard, edit rng: Rng) -> Square {
  claim sight.sight_in(scene).at(result) is not :plain

  safest(scene, grid.squares(), edit rng) else panic("the searchers can't see the whole yard")
}

// Says that one move could uncover `to` only if that's so of every step that's allowed.
pub spec fn is_safe_if_possible(scene: Yard, from: Square, to: Square) -> Bool {
  not sight.can_be_uncovered(scene, to) or every other: Square {
    if grid.is_step(from, other) and geometry.visibility(scene, other) is not :plain {
      sight.can_be_uncovered(scene, other)
    }
  }
}

// Requires that the child hasn't been found, so that it can at least keep still.
pub fn choose_step(scene: Yard, from: Square, level: Level, edit rng: Rng) -> Square {
  claim grid.is_step(from, result) and sight.sight_in(scene).at(result) is not :plain
  claim if level is :hard { is_safe_if_possible(scene, from, result) }

  step = if lapses(level.careless, edit rng) {
    any_unseen(scene, from.steps(), edit rng)
  } else {
    safest(scene, from.steps(), edit rng)
  }

  step else panic("the child is out of sight where it stands")
}

// Returns none if all of the choices are in plain sight.
fn any_unseen(scene: Yard, choices: [Square], edit rng: Rng) -> Square? {
  view = sight.sight_in(scene)
  rng.choice(choices.filter(square => view.at(square) is not :plain))
}

// Returns none if all of the choices are in plain sight.
fn safest(scene: Yard, choices: [Square], edit rng: Rng) -> Square? {
  view = sight.sight_in(scene)
  risky = sight.at_risk(scene)
  var rated = List<(Square, Int)>()
  for square in choices {
    if view.at(square) is :plain { continue }
    var worth = way_out_worth * square.steps().count(next => not risky.at(next))
    if risky.at(square) { worth -= risk_cost }
    if view.at(square) is :feet { worth -= feet_cost }
    rated.push((square, worth + rng.below(max_whim)))
  }

  rated.max_by(choice => choice.1).map(choice => choice.0)
}

pub fn place_dog(edit rng: Rng) -> Square {
  Square { column: rng.below(grid.columns), row: rng.below(grid.rows) }
}

// The dog pays no attention to anyone.
pub fn wander(dog: Square, edit rng: Rng) -> Square {
  claim grid.is_step(dog, result)

  steps = dog.steps()
  steps[rng.below(steps.size)]
}
