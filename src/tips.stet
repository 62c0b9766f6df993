// Tips: what Hard would do in the player's place, and how many a round has left.
import random { Rng }
import ./geometry
import ./grid { Square }
import ./hider
import ./knowledge { Knowledge, moves_in }
import ./level { Level }
import ./seeker
import ./yard { Move, Yard }

// What has come of the player's latest request.
pub type Request = waiting | given | refused

pub type Tips {
  // This is none if they're unlimited.
  pub readonly left: Size?,
  pub readonly request: Request? = none,

  // Once a turn's tip is paid for, it can be had again for free.
  pub readonly is_paid_for: Bool = false,
}
  claim if @request == :waiting { @is_paid_for or @left != 0 }

table allowance(level: Level) -> Size? {
  :easy   => none
  :medium => 3
  :hard   => 1
}

pub fn Tips.new(level: Level) -> Tips { Tips { left: allowance(level) } }

// Says that `after` has paid for this turn's tip, and has paid only once.
pub spec fn is_charged_once(before: Tips, after: Tips) -> Bool {
  after.is_paid_for and match before.left {
    some(count) if not before.is_paid_for => after.left is some(rest) and rest == count - 1
    else => after.left == before.left
  }
}

// A request costs nothing until it's granted.
pub fn Tips.ask(edit self) {
  @request = if @left == 0 and not @is_paid_for { :refused } else { :waiting }
}

// Pays for the tip and returns true, if a request is waiting.
pub fn Tips.grant(edit self) -> Bool {
  if @request != :waiting { return false }
  if not @is_paid_for and @left is some(count) { @left = count - 1 }
  (@request, @is_paid_for) = (:given, true)
  true
}

// The player has done something else, so a request lapses, and its answer leaves the screen.
pub fn Tips.dismiss(edit self) { @request = none }

pub fn Tips.end_turn(edit self) { (@request, @is_paid_for) = (none, false) }

// This isn't given the Round, so it can't peek.
pub fn move_for(known: Knowledge) -> Move {
  claim yard.is_legal(known.latest().yard, result)
  claim if moves_in(known.looks) == 19 { seeker.uncovers_the_most(known, result) }

  var dice = dice_for(known.latest().yard, known.looks.size)
  seeker.choose_move(known, :hard, edit dice)
}

pub fn spot_in(scene: Yard) -> Square {
  claim geometry.visibility(scene, result) is not :plain

  var dice = dice_for(scene, 0)
  hider.choose_start(scene, edit dice)
}

pub fn step_from(child: Square, known: Knowledge) -> Square {
  claim grid.is_step(child, result)
    and geometry.visibility(known.latest().yard, result) is not :plain
  claim hider.is_safe_if_possible(known.latest().yard, child, result)

  var dice = dice_for(known.latest().yard, known.looks.size)
  hider.choose_step(known.latest().yard, child, :hard, edit dice)
}

// A tip's whims come from what's on the screen, so it's the same when it's asked for again. Even a
// copy of the round's luck won't do, since how much has been spent depends on where the child is.
fn dice_for(scene: Yard, looks: Int) -> Rng {
  random.stream(scene.washing.sum(piece => piece.start), looks)
}
