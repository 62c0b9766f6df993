// A round in which the player hides. They see the whole yard, and the shading shows them what the
// computer knows.
import random { Rng }
import ./board { Picture }
import ./geometry
import ./grid { Direction, Square }
import ./hider
import ./knowledge
import ./level { Level }
import ./round { Round }
import ./seeker
import ./sight { Placing }
import ./tips { Tips }
import ./warnings { is_marked, risky_squares, verdict }
import ./yard

part proofs/hiding

// With no aim, the child keeps still.
pub type Hiding {
  pub readonly round: Round,
  pub readonly level: Level,
  pub readonly tips: Tips,
  aim: Direction? = none,
}
  claim if @aim is some(direction) { @round.placing().child.toward(direction) is not none }

// Takes over the tips that are left from choosing a spot, which was a turn of its own.
pub fn Hiding.new(started: Round, level: Level, take tips: Tips) -> Hiding {
  tips.end_turn()
  Hiding { round: started, level, tips }
}

// The player may aim while the computer is thinking. Aiming back the other way returns to the
// child's own square.
pub fn Hiding.aim_at(edit self, direction: Direction) {
  claim identical(@round, old @round)

  if @aim == direction.opposite() {
    @aim = none
  } else if @round.placing().child.toward(direction) is not none {
    @aim = direction
  }

  @tips.dismiss()
}

pub fn Hiding.cancel(edit self) {
  claim identical(@round, old @round) and @aim is none

  @aim = none
  @tips.dismiss()
}

// If Mum and Dad are about to move, the answer waits until they have.
pub fn Hiding.ask_for_tip(edit self) {
  claim identical(@round, old @round) and @level == old @level
  claim if @round.phase() is :hider_to_step and (old @tips.left != 0 or old @tips.is_paid_for) {
    has_given_tip(old self, self)
  } else {
    @aim == old @aim and @tips.left == old @tips.left
  }

  @tips.ask()
  @give_tip_if_due()
}

fn Hiding.give_tip_if_due(edit self) {
  if @round.phase() is :hider_to_step and @tips.grant() {
    child = @round.placing().child
    @aim = child.direction_to(tips.step_from(child, @round.known))
  }
}

fn Hiding.target(self) -> Square {
  claim result.column == @round.placing().child.column + (@aim?.columns else 0)
  claim result.row == @round.placing().child.row + (@aim?.rows else 0)

  child = @round.placing().child
  direction = @aim else return child
  child.toward(direction) else panic("the child never aims at the fence")
}

// Takes the step, unless it's out of turn or into plain sight, which the prompt already says.
pub fn Hiding.confirm(edit self, edit rng: Rng) {
  spec was = old @round
  claim if was.phase() is :hider_to_step
      and was.known.latest().sight.at((old self).target()) is not :plain {
    round.records(was, :hider_stepped, @round)
      and @round.placing().child == (old self).target()
      and any hider.wander(from, _) returned to {
        from == was.placing().dog and to == @round.placing().dog
      }
  } else {
    identical(self, old self) and identical(rng, old rng)
  }

  // A refused step spends no luck, so that a stray key doesn't change how a seed plays out.
  var luck = rng
  to = Placing { child: @target(), dog: hider.wander(@round.placing().dog, edit luck) }
  @round.step(to) catch _ { return }
  (@aim, rng) = (none, luck)
  @tips.end_turn()
}

// Makes the seeker's move, if it's due, and then gives any tip that was waiting for it.
pub fn Hiding.play_computer(edit self, edit rng: Rng) {
  claim if (old self).round.phase() is :seeker_to_move {
    @round.known.latest().event is :seeker_moved(move)
      and round.records(old @round, :seeker_moved(move), @round)
  } else {
    identical(self, old self) and identical(rng, old rng)
  }

  // The 20th move is the last chance to find the child.
  claim if (old self).round.phase() is :seeker_to_move and (old self).round.moves_made() == 19 {
    @round.known.latest().event is :seeker_moved(move)
      and seeker.uncovers_the_most((old self).round.known, move)
  }

  // Below Hard, a child who could be found for sure doesn't get away.
  claim if (old self).round.phase() is :seeker_to_move
      and old @level != :hard
      and seeker.has_sure_find((old self).round.known) {
    @round.phase() is :found
  }

  // An aim isn't a step, and it's still there afterward, unless the player asked for a tip.
  claim @round.placing() == (old self).round.placing()
  claim if (old self).round.phase() is :seeker_to_move
      and old @tips.request == :waiting
      and not @round.is_over() {
    has_given_tip(old self, self)
  } else {
    @aim == old @aim and @tips == old @tips
  }

  if @round.phase() is not :seeker_to_move { return }
  chosen = seeker.choose_move(@round.known, @level, edit rng)
  @round.seek(chosen) catch _ { panic("the computer moves legally") }

  // The child is on a shaded square, so a move that uncovers them all finds it.
  spec was = old @round
  prove knowledge.is_possible(was.placing().child, was.known.looks)
  proof knowledge.placings_are_exact(was.known)
  proof yard.a_move_has_one_outcome(was.known.latest().yard, chosen, @round.known.latest().yard)

  @give_tip_if_due()
}

pub fn Hiding.picture(self) -> Picture {
  claim result.shaded == @round.known.shading()
  claim result.yard == @round.known.latest().yard and result.dog == @round.placing().dog
  claim result.child == @target()
  claim every square: Square { result.risky.has(square) == is_marked(result.yard, square) }

  look = @round.known.latest()
  var picture = Picture {
    yard: look.yard,
    child: @target(),
    dog: @round.placing().dog,
    is_players_child: true,
    shaded: @round.known.shading(),
    risky: risky_squares(look.yard),
  }

  if look.event is :seeker_moved(move) { picture.selected = move.mover }
  if @aim is some(direction) { picture.trail[@round.placing().child] = direction }
  picture
}

pub fn Hiding.prompt(self) -> Text {
  if @round.phase() is not :hider_to_step { return "Mum and Dad are thinking…" }
  question = if @aim is some(direction) { "Step {direction.name}?" } else { "Keep still?" }
  "{question} {verdict(@round.known.latest().yard, @target())}"
}

// Says that a tip has been paid for, and that what's aimed is an allowed step, with no `!` if there
// is such a step.
spec fn has_given_tip(before: Hiding, after: Hiding) -> Bool {
  scene = after.round.known.latest().yard
  tips.is_charged_once(before.tips, after.tips)
    and after.tips.request == :given
    and geometry.visibility(scene, after.target()) is not :plain
    and hider.is_safe_if_possible(scene, after.round.placing().child, after.target())
}
