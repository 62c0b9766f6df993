// The computer as the seeker. It's given the Knowledge that the shading is drawn from, and never
// the Round, so it can't peek.
//
// It spreads its hunches over the shaded squares, and picks the move that uncovers the most of
// them, now and with the best move after the child's step.
import random { Rng }
import ./grid { Grid, Square }
import ./knowledge { Knowledge }
import ./sight { Placing, Sight }
import ./yard { Move, Yard }

// These were tuned by playing it against the hiders in seeker.tests. Finding the child is worth 1.
const feet_worth = 0.1
const next_turn_worth = 0.8
const cost_per_step_away = 0.04
const max_whim = 0.01

// How much the child is thought to like a risky square, compared with a safe one.
const risk_appeal = 0.2

// The chance that the child is on each square.
type Hunches = Grid<F64>

const squares = grid.squares()

pub fn choose_move(known: Knowledge, edit rng: Rng) -> Move {
  claim yard.is_legal(known.latest().yard, result)

  hunches = hunches_from(known)
  var rated = List<(Move, F64)>()
  for (move, after) in known.latest().yard.options() {
    rated.push((move, worth_of(after, hunches) + max_whim * rng.float()))
  }

  best = rated.max_by(option => option.1) else panic("some washing can always slide")
  best.0
}

// Each placing that's still possible counts toward its child's square. It counts for more the
// longer that square has gone unseen, so that no corner is safe for good.
fn hunches_from(known: Knowledge) -> Hunches {
  var looks_unseen = Grid.filled(0)
  for look in known.looks {
    for square in squares {
      is_unseen = look.sight.at(square) is :hidden
      looks_unseen.at(square) = if is_unseen { looks_unseen.at(square) + 1 } else { 0 }
    }
  }

  risky = sight.at_risk(known.latest().yard)
  var hunches = Grid.filled(0.0)
  for Placing { child, .. } in known.placings {
    hunches.at(child) += appeal(risky, child) * F64(4 + looks_unseen.at(child))
  }

  total = squares.sum(square => hunches.at(square))
  for square in squares { hunches.at(square) /= total }
  hunches
}

fn appeal(risky: Grid<Bool>, square: Square) -> F64 {
  if risky.at(square) { risk_appeal } else { 1.0 }
}

fn worth_of(scene: Yard, hunches: Hunches) -> F64 {
  view = sight.sight_in(scene)
  later = after_a_step(hunches, view, sight.at_risk(scene))
  var best_next = 0.0
  for (_, next) in scene.options() {
    best_next = max(best_next, uncovered(sight.sight_in(next), later))
  }

  steps_away = squares.sum(square => {
    hunches.at(square) * F64(min(scene.mum.distance(square), scene.dad.distance(square)))
  })

  uncovered(view, hunches) + next_turn_worth * best_next - cost_per_step_away * steps_away
}

fn uncovered(view: Sight, hunches: Hunches) -> F64 {
  squares.sum(square => match view.at(square) {
    :plain => hunches.at(square)
    :feet => hunches.at(square) * feet_worth
    :hidden => 0.0
  })
}

// Guesses where a child who isn't found in this view would step.
fn after_a_step(hunches: Hunches, view: Sight, risky: Grid<Bool>) -> Hunches {
  var later = Grid.filled(0.0)
  for from in squares {
    if view.at(from) is :plain { continue }
    steps = from.steps().filter(to => view.at(to) is not :plain)
    total = steps.sum(to => appeal(risky, to))
    for to in steps { later.at(to) += hunches.at(from) * appeal(risky, to) / total }
  }

  later
}
