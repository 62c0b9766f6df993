import ./sketches { at, sketched, two_sheets_and_a_towel }

pub fn standing_on(spot: Square, level: Level = :hard) -> Choosing {
  Choosing { scene: two_sheets_and_a_towel(), spot, dog: at(9, 5), level, tips: Tips.new(level) }
}

pub fn with_unlimited_tips(level: Level, edit rng: Rng) -> Choosing {
  Choosing { ..Choosing.new(:easy, edit rng), level }
}

test "the player can't start in plain sight, and is told so" {
  var start = standing_on(at(4, 1))
  expect start.prompt() == "Hide here? You're out of sight, but one move could find you!"
  start.aim_at(:up)
  start.aim_at(:up)
  expect start.spot == at(4, 0) and start.confirm() is none
  expect start.prompt() == "Hide here? You can't: it's in plain sight."
}

test "each round has a new wash, and the dog starts anywhere" {
  var rng = random.new(1)
  starts = List.filled_by(600, _ => Choosing.new(:hard, edit rng))
  expect Set.of(starts.map(start => start.dog)).size == 60
  expect starts[0].scene != starts[1].scene
  for start in starts[..5] {
    expect start.confirm()?.round.route == [Placing { child: start.spot, dog: start.dog }]
    expect start.confirm()?.round.known.latest().yard == start.scene
  }
}

test "the prompt says truly what would show, and whether one move could find the child" {
  // One move can shift one towel, but not two.
  scene = sketched(["SSS.tt.SSS", "SSS.tt.SSS"], at(4, 0), at(0, 0))
  (spot, warning) = each(
    (at(5, 1), "Your feet will show, and one move could find you!"),
    (at(5, 2), "Your feet will show, but no one move can find you."),
    (at(0, 1), "You're out of sight, but one move could find you!"),
    (at(0, 5), "You're out of sight, and no one move can find you."),
  )

  expect Choosing { ..standing_on(spot), scene }.prompt() == "Hide here? {warning}"
}
