// The end of a round: how it turned out, and then the hidden route, one look at a time.
import ./board { Picture }
import ./grid { Direction, Square }
import ./knowledge { Knowledge, Look, is_possible, moves_in }
import ./round { Round }
import ./sight { Placing }

// A replay opens on the round's last moment, and then plays from the start by itself.
pub type Motion = opening | playing | paused

pub type Replay {
  pub readonly round: Round,

  // The shading as it was at each look.
  shadings: List<Set<Square>>,
  at: Size,
  pub readonly motion: Motion = :opening,
}
  claim @at < @round.route.size
  claim if @motion is :opening { @at == @round.route.size - 1 }
  claim @shadings.size == @round.route.size and are_shadings_of(@shadings, @round.known.looks)

  // The only way out of the opening is to play from the start.
  claim every method {
    if old @motion is :opening {
      identical(self, old self) or (@at == 0 and (@motion is :playing or @round.route.size == 1))
    }
  }

spec fn are_shadings_of(shadings: [Set<Square>], looks: [Look]) -> Bool {
  shadings.size <= looks.size and every at in 0..shadings.size {
    every square: Square {
      shadings[at].has(square) == is_possible(square, looks[..at + 1])
    }
  }
}

pub fn Replay.new(ended: Round) -> Replay {
  claim identical(result.round, ended) and result.motion is :opening

  var known = Knowledge.new(ended.known.looks[0])
  var shadings: List<Set<Square>> = [known.shading()]
  proof knowledge.placings_are_exact(known)
  for done, look in ended.known.looks[1..] {
    invariant known.looks == ended.known.looks[..done + 1] and shadings.size == done + 1
    invariant are_shadings_of(shadings, ended.known.looks)

    known.learn(look)
    proof knowledge.placings_are_exact(known)
    shadings.push(known.shading())
  }

  Replay { round: ended, shadings, at: ended.route.size - 1 }
}

fn Replay.is_at_end(self) -> Bool { @at == @round.route.size - 1 }

// Plays the next look, or the first if it's at the end.
pub fn Replay.play(edit self) {
  @motion = :playing
  @at = if @is_at_end() { 0 } else { @at + 1 }
  if @is_at_end() { @motion = :paused }
}

pub fn Replay.play_or_pause(edit self) {
  if @motion is :playing { @motion = :paused } else { @play() }
}

// These two do nothing during the opening, where an arrow may have been meant for the round.
pub fn Replay.back(edit self) {
  if @motion is :opening { return }
  if @at > 0 { @at -= 1 }
  @motion = :paused
}

pub fn Replay.forward(edit self) {
  if @motion is :opening { return }
  if not @is_at_end() { @at += 1 }
  @motion = :paused
}

pub fn Replay.looks_so_far(self) -> [Look] { @round.known.looks[..@at + 1] }

// Says whether the dog barked at the moment that's shown.
pub fn Replay.has_bark(self) -> Bool { @round.known.looks[@at].bark is not none }

pub fn Replay.moves_made(self) -> Int { moves_in(@looks_so_far()) }

pub fn Replay.picture(self) -> Picture {
  claim result.child == @round.route[@at].child and result.dog == @round.route[@at].dog
  claim result.yard == @round.known.looks[@at].yard
  claim every square: Square {
    result.shaded.has(square) == is_possible(square, @round.known.looks[..@at + 1])
  }

  claim is_trail_of(result.trail, @round.route[..@at + 1])

  look = @round.known.looks[@at]
  placing = @round.route[@at]
  var picture = Picture { yard: look.yard, child: placing.child, dog: placing.dog }
  picture.shaded = @shadings[@at]
  if look.event is :seeker_moved(move) { picture.selected = move.mover }
  picture.trail = trail_of(@round.route[..@at + 1])
  picture
}

// Says that each arrow is a step that the child took, and that each square it left has an arrow.
spec fn is_trail_of(trail: Map<Square, Direction>, route: [Placing]) -> Bool {
  has_only_real_steps(trail, route) and every step in 1..route.size {
    route[step - 1].child == route[step].child or trail.has(route[step - 1].child)
  }
}

spec fn has_only_real_steps(trail: Map<Square, Direction>, route: [Placing]) -> Bool {
  every from, direction in trail {
    any step in 1..route.size {
      route[step - 1].child == from and from.toward(direction) == route[step].child
    }
  }
}

fn trail_of(route: [Placing]) -> Map<Square, Direction> {
  proved require every step in 1..route.size {
    grid.is_step(route[step - 1].child, route[step].child)
  }

  claim is_trail_of(result, route)

  var trail = Map<Square, Direction>()
  for step in 1..route.size {
    (from, to) = (route[step - 1].child, route[step].child)
    if from.direction_to(to) is some(direction) { trail[from] = direction }
  }

  trail
}
