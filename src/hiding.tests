import ./choosing { Choosing, standing_on, with_unlimited_tips }
import ./sketches { at }

// Starts a round with the child on this spot, and has the seeker slide the towel.
fn due_to_step(spot: Square) -> Hiding {
  var game = standing_on(spot).confirm() else panic("the spot is in plain sight")
  game.round.seek(yard.Move { mover: :piece(2), direction: :left })
  game
}

test "however often the arrows are pressed, the child goes one square" {
  var game = due_to_step(at(5, 4)), rng = random.new(1)
  for _ in 0..3 { game.aim_at(:left) }
  expect game.picture().child == at(4, 4) and game.round.placing().child == at(5, 4)
  game.confirm(edit rng)
  expect game.round.placing().child == at(4, 4)
}

test "with no aim, or an aim that's taken back or at the fence, the child keeps still" {
  var game = due_to_step(at(0, 5)), rng = random.new(1)
  for direction in each(List<Direction>(), [:up, :down], [:left]) { game.aim_at(direction) }
  expect game.prompt().starts_with("Keep still?")
  game.confirm(edit rng)
  expect game.round.placing().child == at(0, 5) and game.round.phase() is :seeker_to_move
}

test "a step into plain sight is refused" {
  var game = due_to_step(at(4, 1)), rng = random.new(1)
  game.aim_at(:up)
  game.confirm(edit rng)
  expect game.prompt() == "Step up? You can't: it's in plain sight."
  expect game.round.phase() is :hider_to_step
}

test "the child can aim while the computer is thinking, but not step" {
  var game = standing_on(at(5, 4)).confirm() else panic("the spot is hidden"), rng = random.new(1)
  game.aim_at(:left)
  game.confirm(edit rng)
  expect game.round.route.size == 1 and game.picture().child == at(4, 4)
}

test "a child who stays off the marked squares isn't found by the next move" {
  var rng = random.new(each(0..5))
  var game =
    Choosing.new(each(Level.all), edit rng).confirm() else panic("the top row starts out of sight")
  while not game.round.is_over() {
    was_marked = game.picture().risky.has(game.round.placing().child)
    game.play_computer(edit rng)
    expect was_marked or game.round.phase() is not :found
    game.confirm(edit rng)
  }
}

test "the computer makes one and the same move, wherever the child is out of sight" {
  (level, seed) = (each(Level.all), each(1..=4))
  first = standing_on(at(9, 4))
  view = sight.sight_in(first.picture().yard)
  hidden = grid.squares().filter(square => view.at(square) is :hidden)

  // A computer that peeked could find the child on some of these.
  expect hidden.count(square => first.picture().risky.has(square)) > 5
  var events = List<knowledge.Event>()
  for spot in hidden {
    var game = standing_on(spot, level).confirm() else panic("the spot is hidden")
    var rng = random.new(seed)
    game.play_computer(edit rng)
    events.push_unique(game.round.known.latest().event)
  }

  expect events is [:seeker_moved(_)]
}

test "the dog wanders whether the child steps or keeps still" {
  var start = due_to_step(at(5, 4)), rng = random.new(1), reached = Set<Square>()
  if each(true, false) { start.aim_at(:left) }
  for _ in 0..30 {
    var game = copy start
    game.confirm(edit rng)
    reached.add(game.round.placing().dog)
  }

  expect reached == Set.of([at(9, 5), at(8, 5), at(9, 4)])
}

test "a hider who takes every tip on Easy is never refused, and avoids ! whenever they can" {
  set_time_limit(120s)
  var steps = 0, escapes = 0, cornered = 0
  for seed in 0..30 {
    // Some face Hard with Easy's tips, since Easy seldom corners anyone.
    var rng = random.new(seed)
    var start = with_unlimited_tips(if seed % 3 == 0 { :hard } else { :easy }, edit rng)
    start.ask_for_tip()
    var game = start.confirm() else panic("the tip is in plain sight")
    expect not start.picture().risky.has(game.round.placing().child)
    loop {
      game.play_computer(edit rng)
      if game.round.is_over() { break }
      (from, marked, view) = (game.target(), game.picture().risky, game.round.known.latest().sight)
      has_way_out = from.steps().any(to => view.at(to) is not :plain and not marked.has(to))
      game.ask_for_tip()
      expect game.tips.request == :given and marked.has(game.target()) != has_way_out
      game.confirm(edit rng)
      expect game.round.phase() is :seeker_to_move

      steps += 1
      if not has_way_out { cornered += 1 } else if marked.has(from) { escapes += 1 }
    }
  }

  expect steps > 400 and escapes > 0 and cornered > 0
}

test "a hider's tip replaces any aim, whether it's to step or to keep still" {
  var tipped = Set<Direction?>()
  for spot in grid.squares()
      .filter(square => square.row > 0 and standing_on(square).confirm() is not none) {
    var unaimed = due_to_step(spot)
    unaimed.ask_for_tip()
    tipped.add(unaimed.aim)
    for direction in Direction.all {
      var aimed = due_to_step(spot)
      aimed.aim_at(direction)
      aimed.ask_for_tip()
      expect aimed.aim == unaimed.aim
    }
  }

  expect tipped.has(none) and tipped.size > 1
}
