// The end of a round: how it turned out, and then the hidden route, one look at a time.
import ./board { Picture }
import ./grid { Direction, Square }
import ./knowledge { Knowledge, Look }
import ./round { Round }

// A replay opens on the round's last moment, and then plays from the start by itself.
pub type Motion = opening | playing | paused

pub type Replay {
  pub readonly round: Round,

  // The shading as it was at each look.
  shadings: List<Set<Square>>,
  at: Size,
  pub readonly motion: Motion = :opening,
}
  claim @at < @round.route.size

pub fn Replay.new(ended: Round) -> Replay {
  var known = Knowledge.new(ended.known.looks[0])
  var shadings: List<Set<Square>> = [known.shading()]
  for look in ended.known.looks[1..] {
    known.learn(look)
    shadings.push(known.shading())
  }

  Replay { round: ended, shadings, at: ended.route.size - 1 }
}

fn Replay.is_at_end(self) -> Bool { @at == @round.route.size - 1 }

// Plays the next look, or the first if it's at the end.
pub fn Replay.play(edit self) {
  @at = if @is_at_end() { 0 } else { @at + 1 }
  @motion = if @is_at_end() { :paused } else { :playing }
}

pub fn Replay.play_or_pause(edit self) {
  if @motion is :playing { @motion = :paused } else { @play() }
}

pub fn Replay.back(edit self) {
  if @at > 0 { @at -= 1 }
  @motion = :paused
}

pub fn Replay.forward(edit self) {
  if not @is_at_end() { @at += 1 }
  @motion = :paused
}

pub fn Replay.looks_so_far(self) -> [Look] { @round.known.looks[..@at + 1] }

pub fn Replay.moves_made(self) -> Int { (@at + 1) / 2 }

pub fn Replay.picture(self) -> Picture {
  claim result.child == @round.route[@at].child and result.dog == @round.route[@at].dog
  claim result.yard == @round.known.looks[@at].yard

  look = @round.known.looks[@at]
  placing = @round.route[@at]
  var picture = Picture { yard: look.yard, child: placing.child, dog: placing.dog }
  picture.shaded = @shadings[@at]
  if look.event is :seeker_moved(move) { picture.selected = move.mover }
  for step in 0..@at {
    (from, to) = (@round.route[step].child, @round.route[step + 1].child)
    for direction in Direction.all {
      if from.toward(direction) == to { picture.trail[from] = direction }
    }
  }

  picture
}
