// The referee of one round. Only this knows where the child and the dog really are.
import ./grid { Square, is_step }
import ./knowledge { Event, Knowledge, Look, explains }
import ./sight { Placing }
import ./yard { Move, Yard }

pub const turns = 20

pub type Phase = seeker_to_move | hider_to_step | found | stayed_hidden
pub type Refusal = out_of_turn | too_far | in_plain_sight

// `route` has the real placing at each of the seeker's looks.
pub type Round { pub readonly known: Knowledge, pub readonly route: List<Placing> }
  // The child and the dog have moved legally, and the seeker was told the truth about them.
  claim explains(@route, @known.looks)
  claim every each in @known.looks { each.sight == sight.sight_in(each.yard) }

  // The last turn has no step, since nobody would look for the child after it.
  claim @route.size <= 2 * turns

fn look(event: Event, scene: Yard, placing: Placing) -> Look {
  view = sight.sight_in(scene)
  Look { event, yard: scene, sight: view, seen: sight.sighting(view, placing) }
}

// Starts a round. The child can hide anywhere that's out of plain sight.
pub fn Round.new(scene: Yard, placing: Placing) -> Round {
  claim fails == (sight.sight_in(scene).at(placing.child) is :plain)
  claim if succeeds {
    result.route == [placing] and result.phase() is :seeker_to_move
  }

  first = look(:start, scene, placing)
  if first.seen.child is not none { fail Refusal.in_plain_sight }
  Round { known: Knowledge.new(first), route: [placing] }
}

pub fn Round.placing(self) -> Placing { @route[@route.size - 1] }

pub fn Round.phase(self) -> Phase {
  claim (result is :found) == (@known.latest().sight.at(@placing().child) is :plain)
  claim (result is :stayed_hidden) == (result is not :found and @moves_made() == 20)

  if @known.latest().seen.child is not none {
    :found
  } else if @route.size == 2 * turns {
    :stayed_hidden
  } else if @route.size % 2 == 1 {
    :seeker_to_move
  } else {
    :hider_to_step
  }
}

pub fn Round.is_over(self) -> Bool { @phase() is :found | :stayed_hidden }

pub fn Round.moves_made(self) -> Int { @route.size / 2 }

// Makes the seeker's move.
pub fn Round.seek(edit self, move: Move) {
  claim if fails { identical(self, old self) }
  claim if succeeds {
    (old self).phase() is :seeker_to_move
      and @route == old @route + [(old self).placing()]
      and yard.is_moved((old self).known.latest().yard, move, @known.latest().yard)
  }

  if @phase() is not :seeker_to_move { fail Refusal.out_of_turn }
  placing = @placing()
  moved = @known.latest().yard.after(move)
  @known.learn(look(:seeker_moved(move), moved, placing))
  @route.push(placing)
}

// Takes the child's secret step, and the dog's with it.
pub fn Round.step(edit self, to: Placing) {
  claim succeeds
    == ((old self).phase() is :hider_to_step
      and is_step((old self).placing().child, to.child)
      and is_step((old self).placing().dog, to.dog)
      and sight.sight_in((old self).known.latest().yard).at(to.child) is not :plain)
  claim if fails { identical(self, old self) }
  claim if succeeds {
    @route == old @route + [to] and @known.latest().yard == (old self).known.latest().yard
  }

  if @phase() is not :hider_to_step { fail Refusal.out_of_turn }
  from = @placing()
  if not from.child.steps().has(to.child) or not from.dog.steps().has(to.dog) {
    fail Refusal.too_far
  }

  next = look(:hider_stepped, @known.latest().yard, to)
  if next.seen.child is not none { fail Refusal.in_plain_sight }
  @known.learn(next)
  @route.push(to)
}

// A seeker who trusts the shading is never looking in the wrong place.
pub proof fn the_child_is_always_shaded(round: Round) {
  claim round.known.shading().has(round.placing().child)

  knowledge.no_possible_square_is_left_out(round.known, round.route)
}
