// A player who hides chooses a spot. The round hasn't started, so the child can go anywhere.
import random { Rng }
import ./board { Picture }
import ./geometry
import ./grid { Direction, Square }
import ./hider
import ./hiding { Hiding }
import ./level { Level }
import ./round { Round }
import ./sight { Placing }
import ./tips { Tips }
import ./warnings { is_marked, risky_squares, verdict }
import ./yard { Yard }

pub type Choosing { scene: Yard, spot: Square, dog: Square, level: Level, pub readonly tips: Tips }

pub fn Choosing.new(level: Level, edit rng: Rng) -> Choosing {
  spot = Square { column: grid.columns / 2, row: 0 }
  Choosing {
    scene: yard.deal(edit rng),
    spot,
    dog: hider.place_dog(edit rng),
    level,
    tips: Tips.new(level),
  }
}

pub fn Choosing.aim_at(edit self, direction: Direction) {
  if @spot.toward(direction) is some(next) { @spot = next }
  @tips.dismiss()
}

pub fn Choosing.ask_for_tip(edit self) {
  claim @scene == old @scene and @dog == old @dog and @level == old @level
  claim if old @tips.left != 0 or old @tips.is_paid_for {
    tips.is_charged_once(old @tips, @tips) and geometry.visibility(@scene, @spot) is not :plain
  } else {
    @spot == old @spot and @tips.left == old @tips.left
  }

  @tips.ask()
  if @tips.grant() { @spot = tips.spot_in(@scene) }
}

// Returns none if the spot is in plain sight, which the prompt already says.
pub fn Choosing.confirm(self) -> Hiding? {
  claim (result is none) == (geometry.visibility(@scene, @spot) is :plain)
  claim if result is some(game) {
    game.round.route == [Placing { child: @spot, dog: @dog }]
      and game.round.known.latest().yard == @scene
      and game.level == @level
  }

  started = Round.new(@scene, Placing { child: @spot, dog: @dog }) catch _ { return none }
  Hiding.new(started, @level, @tips)
}

pub fn Choosing.picture(self) -> Picture {
  claim result.yard == @scene and result.child == @spot and result.dog == @dog
  claim every square: Square { result.risky.has(square) == is_marked(@scene, square) }

  Picture {
    yard: @scene,
    child: @spot,
    dog: @dog,
    is_players_child: true,
    risky: risky_squares(@scene),
  }
}

pub fn Choosing.prompt(self) -> Text { "Hide here? {verdict(@scene, @spot)}" }
