// Puts the seeker's looks into words. Both sides may read these, since they tell only what was
// seen.
import ./board
import ./knowledge { Look }
import ./round { Whistle }

pub fn tell(look: Look) -> Text { "{what_happened(look)} {what_was_seen(look)}" }

// Tells the seeker's latest move, and the step after it if there's been one.
pub fn tell_turn(looks: [Look]) -> List<Text> {
  count = if looks.last()?.event == :hider_stepped { 2 } else { 1 }
  looks.last_items(count).map(look => tell(look))
}

pub table tell_whistle(whistle: Whistle) -> Str {
  :answered   => "You whistle, and the dog barks."
  :not_needed => "The dog is right there."
  :used_up    => "You've had your whistle."
}

fn what_happened(look: Look) -> Text {
  match look.event {
    :start => "Ready or not, here we come!"
    :hider_stepped => "The kid took a secret step, or kept still."
    :seeker_moved(move) => {
      verb = if move.mover is :piece(_) { "slid" } else { "went" }
      "{board.name(look.yard, move.mover)} {verb} {move.direction.name}."
    }
  }
}

fn what_was_seen(look: Look) -> Str {
  seen = look.seen
  if seen.child is not none { return "Found you!" }
  match (seen.feet.size, seen.dog is not none) {
    (0, false) => "Nobody to be seen."
    (0, true) => "Only the dog to be seen."
    (1, false) => "Feet! But whose?"
    (1, true) => "Feet, and not the dog's!"
    else => "Two lots of feet!"
  }
}
