// A round in which the player seeks. They pick something to move, aim it to preview the new
// sightlines, and then confirm.
import random { Rng }
import ./board { Picture }
import ./geometry { visibility }
import ./grid { Direction, Square }
import ./hider
import ./knowledge { Knowledge }
import ./level { Level }
import ./round { Round, Whistle }
import ./seeker
import ./sight { Placing }
import ./tips { Tips }
import ./yard { Blocked, Move, Mover }

part proofs/seeking

// How far the player has got with their next move. A move is held if it was confirmed, but the
// child's step then changed what's seen, so that it has to be confirmed again.
pub type Plan = picked(Mover) | aimed(Move) | held(Move)

pub fn Plan.mover(self) -> Mover {
  match self {
    :picked(mover) => mover
    :aimed(move) | :held(move) => move.mover
  }
}

pub fn Plan.move(self) -> Move? {
  // The claims below use this as well as the code, so they couldn't notice a slip in it.
  claim match result {
    some(move) => self == :aimed(move) or self == :held(move)
    none => self is :picked(_)
  }

  match self {
    :picked(_) => none
    :aimed(move) | :held(move) => move
  }
}

pub type Seeking {
  pub readonly round: Round,
  level: Level,
  pub readonly tips: Tips,
  pub readonly plan: Plan = :picked(:searcher(:mum)),

  // What the player is told of their latest try at whistling, until their next move.
  pub readonly whistle_news: Whistle? = none,
}
  claim if @plan is :held(_) { @round.phase() is :seeker_to_move }

  // Only confirming puts a move on hold, and no other move can take its place there.
  claim every method except [confirm] {
    if @plan is :held(_) { @plan == old @plan }
  }

pub fn Seeking.new(level: Level, edit rng: Rng) -> Seeking {
  scene = yard.deal(edit rng)
  placing = Placing { child: hider.choose_start(scene, edit rng), dog: hider.place_dog(edit rng) }
  started = Round.new(scene, placing) catch _ { panic("the computer hides out of sight") }
  Seeking.of(started, level)
}

pub fn Seeking.of(started: Round, level: Level) -> Seeking {
  Seeking { round: started, level, tips: Tips.new(level) }
}

pub fn Seeking.movers(self) -> List<Mover> { @round.known.latest().yard.movers() }

pub fn Seeking.select(edit self, mover: Mover) {
  @plan = :picked(mover)
  @tips.dismiss()
}

pub fn Seeking.select_next(edit self, offset: Int) {
  movers = @movers()
  at = movers.find(@plan.mover()) else panic("what's selected is in the yard")
  @select(movers[(at + offset).floor_mod(movers.size)])
}

// Aiming back the other way takes the preview back.
pub fn Seeking.aim_at(edit self, direction: Direction) {
  if @plan.move()?.direction == direction.opposite() { return @cancel() }
  @plan = :aimed(Move { mover: @plan.mover(), direction })
  @tips.dismiss()
}

pub fn Seeking.cancel(edit self) { @select(@plan.mover()) }

// If the child is about to step, the answer waits until it has.
pub fn Seeking.ask_for_tip(edit self) {
  claim identical(@round, old @round) and @level == old @level
  claim if @round.phase() is :seeker_to_move and (old @tips.left != 0 or old @tips.is_paid_for) {
    has_given_tip(old self, self)
  } else {
    @plan == old @plan and @tips.left == old @tips.left
  }

  @tips.ask()
  @give_tip_if_due()
}

fn Seeking.give_tip_if_due(edit self) {
  if @round.phase() is :seeker_to_move and @tips.grant() {
    @plan = :aimed(tips.move_for(@round.known))
  }
}

// Makes the move that's aimed, if it's legal. A quick player needn't wait for the child's step, but
// if that changes what's seen, the move stays aimed until they've looked and confirmed it again.
pub fn Seeking.confirm(edit self, edit rng: Rng) {
  spec was = old @round
  claim if (old @plan).move() is some(move)
      and yard.is_legal(was.known.latest().yard, move)
      and not was.is_over()
      and not step_brought_news(was, @round) {
    @round.moves_made() == was.moves_made() + 1
      and @round.known.latest().event == :seeker_moved(move)
  } else {
    @round.moves_made() == was.moves_made() and @plan.move() == (old @plan).move()
  }

  // Only what's seen puts a move on hold, and it stays there until it's made.
  claim (@plan is :held(_))
    == (@round.moves_made() == was.moves_made()
      and (old @plan is :held(_) or (old @plan is :aimed(_) and step_brought_news(was, @round))))

  // The player misses nothing. Only the latest look is drawn, so any that's passed over has to be
  // just like the one that was on the screen.
  claim every at in was.known.looks.size..@round.known.looks.size - 1 {
    @round.known.looks[at].yard == was.known.latest().yard
      and @round.known.looks[at].seen == was.known.latest().seen
  }

  // Only the child's step spends any luck.
  claim if was.phase() is not :hider_to_step or old @plan is :picked(_) { identical(rng, old rng) }

  move = @plan.move() else return

  // This comes before the child's step, or a tip could replace the move that's being confirmed.
  @tips.dismiss()
  shown = @round.known.latest().seen
  @play_computer(edit rng)
  if @round.known.latest().seen != shown {
    @plan = :held(move)
    return
  }

  // After a refusal the aim stays, so the prompt goes on saying what's in the way.
  @round.seek(move) catch _ { return }
  (@plan, @whistle_news) = (:picked(move.mover), none)
  @tips.end_turn()
}

// Takes the child's step, if it's due, and then gives any tip that was waiting for it.
pub fn Seeking.play_computer(edit self, edit rng: Rng) {
  spec was = old @round
  claim if was.phase() is :hider_to_step {
    round.records(was, :hider_stepped, @round)
      and any hider.choose_step(scene, from, level, _) returned to {
        scene == was.known.latest().yard
          and level == old @level
          and from == was.placing().child
          and to == @round.placing().child
      }
      and any hider.wander(from, _) returned to {
        from == was.placing().dog and to == @round.placing().dog
      }
  } else {
    identical(self, old self) and identical(rng, old rng)
  }

  claim if was.phase() is :hider_to_step and old @tips.request == :waiting {
    has_given_tip(old self, self)
  } else {
    @plan == old @plan and @tips == old @tips
  }

  if @round.phase() is not :hider_to_step { return }
  @step_child(edit rng)
  @give_tip_if_due()
}

fn Seeking.step_child(edit self, edit rng: Rng) {
  from = @round.placing()
  child = hider.choose_step(@round.known.latest().yard, from.child, @level, edit rng)
  @round.step(Placing { child, dog: hider.wander(from.dog, edit rng) }) catch _ {
    panic("the computer steps legally")
  }
}

// Whistles for the dog, after the child's step if that's due. A tip that was waiting for the step
// comes last, so that it can go by the bark.
pub fn Seeking.whistle(edit self, edit rng: Rng) {
  spec was = old @round
  claim @round.moves_made() == was.moves_made() and @level == old @level
  claim if was.has_whistled() {
    identical(self, Seeking { ..old self, whistle_news: :used_up }) and identical(rng, old rng)
  }

  claim if not was.has_whistled() and not was.is_over() {
    @round.phase() is :seeker_to_move
      and if visibility(@round.known.latest().yard, @round.placing().dog) is :plain {
        @whistle_news == :not_needed and not @round.has_whistled()
      } else {
        @whistle_news == :answered and @round.known.latest().bark == @round.placing().dog
      }
  }

  claim if not was.has_whistled()
      and was.phase() is :hider_to_step
      and old @tips.request == :waiting {
    has_given_tip(old self, self)
  } else {
    @plan == old @plan and @tips == old @tips
  }

  is_step_taken = @round.phase() is :hider_to_step and not @round.has_whistled()
  if is_step_taken { @step_child(edit rng) }
  @whistle_news = @round.whistle() catch _ { return }
  if is_step_taken { @give_tip_if_due() }
}

pub fn Seeking.picture(self) -> Picture {
  claim result.shaded == @round.known.shading()

  // The child is never drawn until it's been found.
  claim (result.child is not none) == (@round.phase() is :found)

  // All that the searchers see is drawn where it really is, and nothing else is.
  spec scene = @round.known.latest().yard
  spec real = @round.placing()
  claim result.child == if visibility(scene, real.child) is :plain { real.child } else { none }
  claim result.dog == if visibility(scene, real.dog) is :plain { real.dog } else { none }
  claim every square: Square {
    result.feet.has(square)
      == (visibility(scene, square) is :feet and (square == real.child or square == real.dog))
  }

  // A bark is drawn on the dog's real square, for as long as its look is the latest.
  claim result.bark == if @round.known.latest().bark is none { none } else { real.dog }

  // The yard is the real one, unless a legal move is being previewed.
  claim if @plan.move() is some(move) and yard.is_legal(scene, move) {
    yard.is_moved(scene, move, result.yard)
  } else {
    result.yard == scene
  }

  seekers_picture(@round.known, @plan)
}

// This isn't given the Round, so it can't show what the searchers haven't seen. A preview moves the
// sightlines, but shows nobody new in them.
fn seekers_picture(known: Knowledge, plan: Plan) -> Picture {
  picture = Picture {
    ..Picture.of(known.latest()),
    shaded: known.shading(),
    selected: plan.mover(),
  }

  move = plan.move() else return picture
  previewed = picture.yard.after(move) catch _ { return picture }
  Picture { ..picture, yard: previewed }
}

// Says what the player can do next.
pub fn Seeking.prompt(self) -> Text {
  claim result.starts_with("Wait")
    == (@plan is :held(move) and yard.is_legal(@round.known.latest().yard, move))

  scene = @round.known.latest().yard
  name = board.name(scene, @plan.mover())
  move = @plan.move() else return match @plan.mover() {
    :searcher(_) => "{name} is picked. Aim with the arrows, or pick washing by its letter."
    :piece(_) => "{name} is picked. Aim with ← or →, or pick a searcher with 1 or 2."
  }

  way = move.direction.name
  _ = scene.after(move) catch blocked { return "{name} can't go {way}: {reason(blocked)}." }

  if @plan is :held(_) {
    return "Wait, something moved! {name} hasn't gone {way} yet. Enter makes the move."
  }

  "{name} would go {way}, and light the yard like this. Enter makes the move."
}

table reason(blocked: Blocked) -> Str {
  :fence         => "the fence is in the way"
  :washing       => "there's washing in the way"
  :searcher      => "the other searcher is there"
  :post          => "it's up against the post"
  :off_the_line  => "washing only slides along its line"
  :no_such_piece => "it isn't on a line"
}

// Says that a tip has been paid for, and that what's aimed is a legal move.
spec fn has_given_tip(before: Seeking, after: Seeking) -> Bool {
  tips.is_charged_once(before.tips, after.tips)
    and after.tips.request == :given
    and after.plan is :aimed(move)
    and yard.is_legal(after.round.known.latest().yard, move)
    and if after.round.moves_made() == 19 { seeker.uncovers_the_most(after.round.known, move) }
}

// Says that a step was due, and that it changed what the searchers see.
spec fn step_brought_news(before: Round, after: Round) -> Bool {
  before.phase() is :hider_to_step
    and after.known.looks.get(before.known.looks.size) is some(look)
    and look.seen != before.known.latest().seen
}
