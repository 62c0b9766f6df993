// The computer as the seeker. It's given the Knowledge that the shading is drawn from, and never
// the Round, so it can't peek.
//
// It spreads its hunches over the shaded squares, and picks the move that uncovers the most of
// them, now and with the best move after the child's step. Its last move goes by the shading alone.
// Below Hard it has lapses, but never on that last move, nor when a move is sure to find the child.
import random { Rng }
import ./geometry
import ./grid { Grid, Square }
import ./knowledge { Knowledge, moves_in }
import ./level { Level, lapses }
import ./round
import ./sight { Placing, Sight }
import ./yard { Move, Yard }

// These were tuned by playing it against the hiders in seeker.tests and test/strength.stet. Finding
// the child is worth 1.
const feet_worth = 0.1
const next_turn_worth = 0.8
const cost_per_step_away = 0.04
const max_whim = 0.01

// How much the child is thought to like a risky square, compared with a safe one.
const risk_appeal = 0.2

// How much of its suspicion goes to a child who has never moved, for as long as there could be one.
const stillness = 0.75

// The weight of a square that has only just been seen, for a child who moves. Each look that it
// goes unseen adds 1. So searched ground still counts, and twice as much after two turns out of
// sight.
const just_seen_weight = 4

// The chance that the child is on each square.
type Hunches = Grid<F64>

// A child who moves can slip back onto ground that's been searched, and one who keeps still can't.
// Counted together, that ground would keep drawing the searchers away from the far corners.
data Suspicion { moving: Hunches, still: Hunches }

const squares = grid.squares()

// Counts the shaded squares that are in plain sight in this yard.
spec fn shaded_in_view(known: Knowledge, scene: Yard) -> Int {
  squares.count(
    square => geometry.visibility(scene, square) is :plain
      and any placing in known.placings { placing.child == square }
  )
}

// Says that no legal move would put more shaded squares in plain sight than this one does.
pub spec fn uncovers_the_most(known: Knowledge, move: Move) -> Bool {
  scene = known.latest().yard
  any moved: Yard {
    yard.is_moved(scene, move, moved) and every other: Move {
      every after: Yard {
        if yard.is_legal(scene, other) and yard.is_moved(scene, other, after) {
          shaded_in_view(known, after) <= shaded_in_view(known, moved)
        }
      }
    }
  }
}

spec fn shows_all_shading(known: Knowledge, scene: Yard) -> Bool {
  every placing in known.placings { geometry.visibility(scene, placing.child) is :plain }
}

// Says that this move is legal, and would put every shaded square in plain sight.
spec fn is_sure_find(known: Knowledge, move: Move) -> Bool {
  scene = known.latest().yard
  yard.is_legal(scene, move) and any after: Yard {
    yard.is_moved(scene, move, after) and shows_all_shading(known, after)
  }
}

pub spec fn has_sure_find(known: Knowledge) -> Bool {
  any move: Move { is_sure_find(known, move) }
}

pub fn choose_move(known: Knowledge, level: Level, edit rng: Rng) -> Move {
  claim yard.is_legal(known.latest().yard, result)
  claim if moves_in(known.looks) == 19 { uncovers_the_most(known, result) }
  claim if level is not :hard and has_sure_find(known) { is_sure_find(known, result) }

  if forced_move(known, level) is some(move) { return move }
  match draw_mood(level, edit rng) {
    :aimless => any_move(known.latest().yard, edit rng)
    :shortsighted => best_move(known, shortsighted_worth, edit rng)
    :thorough => best_move(known, thorough_worth, edit rng)
  }
}

// Returns the move that has to be made, if this turn leaves nothing to luck. Looking for a sure
// find keeps a lapse from throwing one away, so Hard, which has no lapses, doesn't look.
fn forced_move(known: Knowledge, level: Level) -> Move? {
  if level is not :hard and sure_find(known) is some(move) { return move }
  if moves_in(known.looks) == round.turns - 1 { last_move(known) } else { none }
}

// How it plays on one turn. level.stet describes the two lapses.
type Mood = aimless | shortsighted | thorough

// Every draw shifts the rest of a seed's luck, so these keep their order, and an aimless turn
// doesn't make the second.
fn draw_mood(level: Level, edit rng: Rng) -> Mood {
  if lapses(level.aimless, edit rng) { return :aimless }
  if lapses(level.shortsighted, edit rng) { :shortsighted } else { :thorough }
}

fn any_move(scene: Yard, edit rng: Rng) -> Move {
  options = scene.options()
  options[rng.below(options.size)].0
}

// Rates each legal move by the worth of the yard that it leads to, plus a whim to break ties.
fn best_move(known: Knowledge, worth: fn(Yard, Suspicion) -> F64, edit rng: Rng) -> Move {
  claim yard.is_legal(known.latest().yard, result)

  suspicion = suspicion_from(known)
  var rated = List<(Move, F64)>()
  for (move, after) in known.latest().yard.options() {
    invariant every option in rated { yard.is_legal(known.latest().yard, option.0) }

    rated.push((move, worth(after, suspicion) + max_whim * rng.float()))
  }

  best = rated.max_by(option => option.1) else panic("some washing can always slide")
  best.0
}

// Returns a move that would put every shaded square in plain sight, if there is one.
fn sure_find(known: Knowledge) -> Move? {
  claim match result {
    some(move) => is_sure_find(known, move) and uncovers_the_most(known, move)
    none => not has_sure_find(known)
  }

  shaded = known.shading()
  for (move, after) in known.latest().yard.options() {
    view = sight.sight_in(after)
    if shaded.all(square => view.at(square) is :plain) {
      prove shows_all_shading(known, after) by {
        prove every placing in known.placings { shaded.has(placing.child) }
      }

      proof none_shows_more(known, after)
      return move
    }
  }

  none
}

// There's no next turn to plan for, so only what's put in plain sight counts.
fn last_move(known: Knowledge) -> Move {
  claim yard.is_legal(known.latest().yard, result) and uncovers_the_most(known, result)

  options = known.latest().yard.options()
  best = options.max_by(option => count_in_plain_sight(known, option.1))
    else panic("some washing can always slide")
  best.0
}

fn count_in_plain_sight(known: Knowledge, scene: Yard) -> Int {
  claim result == shaded_in_view(known, scene)

  shaded = known.shading()
  view = sight.sight_in(scene)
  squares.count(square => shaded.has(square) and view.at(square) is :plain)
}

// Each placing that's still possible counts toward its child's square. For a child who moves, it
// counts for more the longer that square has gone unseen. For one who keeps still, it counts only
// if no look has shown the square to be empty.
fn suspicion_from(known: Knowledge) -> Suspicion {
  var looks_unseen = Grid.filled(0), was_empty = Grid.filled(false)
  for look in known.looks {
    for square in squares {
      is_unseen = look.sight.at(square) is :hidden
      looks_unseen.at(square) = if is_unseen { looks_unseen.at(square) + 1 } else { 0 }
      if not is_unseen and not look.seen.feet.has(square) { was_empty.at(square) = true }
    }
  }

  risky = sight.at_risk(known.latest().yard)
  var moving = Grid.filled(0.0), still = Grid.filled(0.0)
  for Placing { child, .. } in known.placings {
    moving.at(child) += appeal(risky, child) * F64(just_seen_weight + looks_unseen.at(child))
    if not was_empty.at(child) { still.at(child) += 1.0 }
  }

  has_moved = squares.all(square => still.at(square) == 0.0)
  if has_moved {
    return Suspicion { moving: scaled(moving, total: 1.0), still }
  }

  Suspicion {
    moving: scaled(moving, total: 1.0 - stillness),
    still: scaled(still, total: stillness),
  }
}

fn scaled(take hunches: Hunches, total: F64) -> Hunches {
  factor = total / squares.sum(square => hunches.at(square))
  for square in squares { hunches.at(square) *= factor }
  hunches
}

fn appeal(risky: Grid<Bool>, square: Square) -> F64 {
  if risky.at(square) { risk_appeal } else { 1.0 }
}

// Counts what's uncovered now, and what the best move after the child's step would uncover.
fn thorough_worth(scene: Yard, suspicion: Suspicion) -> F64 {
  view = sight.sight_in(scene)
  var hunches = suspicion.moving
  var later = after_a_step(suspicion.moving, view, sight.at_risk(scene))
  for square in squares {
    hunches.at(square) += suspicion.still.at(square)
    if view.at(square) is not :plain { later.at(square) += suspicion.still.at(square) }
  }

  var best_next = 0.0
  for (_, next) in scene.options() {
    best_next = max(best_next, uncovered(sight.sight_in(next), later))
  }

  uncovered(view, hunches) + next_turn_worth * best_next - cost_of_distance(scene, hunches)
}

// Counts only what's uncovered now, of a child who keeps still.
fn shortsighted_worth(scene: Yard, suspicion: Suspicion) -> F64 {
  uncovered(sight.sight_in(scene), suspicion.still) - cost_of_distance(scene, suspicion.still)
}

fn cost_of_distance(scene: Yard, hunches: Hunches) -> F64 {
  steps_away = squares.sum(square => {
    hunches.at(square) * F64(min(scene.mum.distance(square), scene.dad.distance(square)))
  })

  cost_per_step_away * steps_away
}

fn uncovered(view: Sight, hunches: Hunches) -> F64 {
  squares.sum(square => match view.at(square) {
    :plain => hunches.at(square)
    :feet => hunches.at(square) * feet_worth
    :hidden => 0.0
  })
}

// Guesses where a child who isn't found in this view would step.
fn after_a_step(hunches: Hunches, view: Sight, risky: Grid<Bool>) -> Hunches {
  var later = Grid.filled(0.0)
  for from in squares {
    if view.at(from) is :plain { continue }
    steps = from.steps().filter(to => view.at(to) is not :plain)
    total = steps.sum(to => appeal(risky, to))
    for to in steps { later.at(to) += hunches.at(from) * appeal(risky, to) / total }
  }

  later
}

// So a sure find is also as good a 20th move as any.
proof fn none_shows_more(known: Knowledge, scene: Yard) {
  require shows_all_shading(known, scene)

  claim every other: Yard { shaded_in_view(known, other) <= shaded_in_view(known, scene) }
}
