// How a player who hides is warned of danger: the squares marked `!`, and the prompt's verdict.
import ./geometry
import ./grid { Square }
import ./sight
import ./yard { Yard }

// Says that a square isn't in plain sight yet, but could be after one move.
pub spec fn is_marked(scene: Yard, square: Square) -> Bool {
  sight.can_be_uncovered(scene, square) and geometry.visibility(scene, square) is not :plain
}

pub fn risky_squares(scene: Yard) -> Set<Square> {
  claim every square: Square { result.has(square) == is_marked(scene, square) }

  view = sight.sight_in(scene)
  risky = sight.at_risk(scene)
  Set.of(grid.squares().filter(square => risky.at(square) and view.at(square) is not :plain))
}

pub fn verdict(scene: Yard, square: Square) -> Str {
  match (sight.sight_in(scene).at(square), sight.at_risk(scene).at(square)) {
    (:plain, _) => "You can't: it's in plain sight."
    (:feet, true) => "Your feet will show, and one move could find you!"
    (:feet, false) => "Your feet will show, but no one move can find you."
    (:hidden, true) => "You're out of sight, but one move could find you!"
    (:hidden, false) => "You're out of sight, and no one move can find you."
  }
}
