// Tips: what Hard would do in the player's place, and how many a round has left.
import random { Rng }
import ./grid { Square }
import ./hider
import ./knowledge { Knowledge }
import ./level { Level }
import ./seeker
import ./yard { Move, Yard }

// What has come of the player's latest request.
pub type Request = waiting | given | refused

pub type Tips {
  // This is none if they're unlimited.
  pub readonly left: Size?,
  pub readonly request: Request? = none,

  // Once a turn's tip is paid for, it can be had again for free.
  pub readonly is_paid_for: Bool = false,
}

table allowance(level: Level) -> Size? {
  :easy   => none
  :medium => 3
  :hard   => 1
}

pub fn Tips.new(level: Level) -> Tips { Tips { left: allowance(level) } }

// A request costs nothing until it's granted.
pub fn Tips.ask(edit self) {
  @request = if @left == 0 and not @is_paid_for { :refused } else { :waiting }
}

// Pays for the tip and returns true, if a request is waiting.
pub fn Tips.grant(edit self) -> Bool {
  if @request != :waiting { return false }
  if not @is_paid_for and @left is some(count) { @left = count - 1 }
  (@request, @is_paid_for) = (:given, true)
  true
}

// The player has done something else, so a request lapses, and its answer leaves the screen.
pub fn Tips.dismiss(edit self) { @request = none }

pub fn Tips.end_turn(edit self) { (@request, @is_paid_for) = (none, false) }

// This isn't given the Round, so it can't peek.
pub fn move_for(known: Knowledge) -> Move {
  var dice = dice_for(known.latest().yard, known.looks.size)
  seeker.choose_move(known, :hard, edit dice)
}

pub fn spot_in(scene: Yard) -> Square {
  var dice = dice_for(scene, 0)
  hider.choose_start(scene, edit dice)
}

pub fn step_from(child: Square, known: Knowledge) -> Square {
  var dice = dice_for(known.latest().yard, known.looks.size)
  hider.choose_step(known.latest().yard, child, :hard, edit dice)
}

// A tip's whims come from what's on the screen, so it's the same when it's asked for again. Even a
// copy of the round's luck won't do, since how much has been spent depends on where the child is.
fn dice_for(scene: Yard, looks: Int) -> Rng {
  random.stream(scene.washing.sum(piece => piece.start), looks)
}
