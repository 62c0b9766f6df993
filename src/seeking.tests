import ./sketches { at, shaded_in_sight, sketched, two_sheets_and_a_towel }

fn seeking_for(child: Square) -> Seeking {
  scene = two_sheets_and_a_towel()
  Seeking.of(Round.new(scene, Placing { child, dog: at(9, 5) }), :hard)
}

test "a preview shows the move without making it, and doesn't give the child away" {
  var near = seeking_for(at(4, 1)), far = seeking_for(at(9, 4)), rng = random.new(1)
  near.select(:piece(1))
  near.aim_at(:right)
  far.select(:piece(1))
  far.aim_at(:right)
  expect near.picture().yard.washing[1].start == 5 and near.round.moves_made() == 0
  expect near.picture() == far.picture() and near.prompt() == far.prompt()

  near.confirm(edit rng)
  expect near.round.phase() is :found and near.picture().child == at(4, 1)
}

test "a blocked move says why, and costs no turn" {
  var game = seeking_for(at(9, 4)), rng = random.new(1)
  game.aim_at(:down)
  game.confirm(edit rng)
  expect game.prompt() == "Mum can't go down: there's washing in the way."
  expect game.round.moves_made() == 0
}

test "aiming the other way, or picking something else, takes the aim back" {
  var game = seeking_for(at(9, 4)), rng = random.new(1)
  game.aim_at(:left)
  if each(true, false) { game.aim_at(:right) } else { game.select(:searcher(:dad)) }
  game.confirm(edit rng)
  expect game.round.moves_made() == 0
}

test "the child gets its step even if the player doesn't wait" {
  var game = seeking_for(at(9, 4)), rng = random.new(1)
  for _ in 0..2 {
    game.aim_at(:right)
    game.confirm(edit rng)
  }

  expect game.round.moves_made() == 2 and game.round.known.looks[2].event is :hider_stepped
}

test "a hurried move stays aimed if the step changes what's seen, until it's confirmed again" {
  var rng = random.new(1), outcomes = Set<Bool>()
  for _ in 0..30 {
    scene = two_sheets_and_a_towel()
    var game = Seeking.of(Round.new(scene, Placing { child: at(9, 4), dog: at(2, 0) }), :hard)
    for _ in 0..2 {
      game.aim_at(:right)
      game.confirm(edit rng)
    }

    has_dog_moved = game.round.placing().dog != at(2, 0)
    expect game.round.moves_made() == if has_dog_moved { 1 } else { 2 }
    game.confirm(edit rng)
    expect game.round.moves_made() == 2 and game.round.known.latest().yard.mum == at(6, 0)
    outcomes.add(has_dog_moved)
  }

  expect outcomes.size == 2
}

test "the selection goes round in both directions" {
  var game = seeking_for(at(9, 4))
  game.select_next(-1)
  expect game.plan == :picked(:piece(2))
  game.select_next(1)
  expect game.plan == :picked(:searcher(:mum))
}

test "the child backs out of danger and the dog wanders, whether or not the player waits" {
  var rng = random.new(1), dogs = Set<Square>()
  waits = each(true, false)
  for _ in 0..30 {
    scene = sketched(["SSS.SSS.tt", "SSSSSSSSS."], at(4, 0), at(0, 0))
    var game = Seeking.of(Round.new(scene, Placing { child: at(4, 1), dog: at(9, 5) }), :hard)
    game.select(:piece(2))
    game.aim_at(:left)
    game.confirm(edit rng)
    game.aim_at(:right)
    if waits { game.play_computer(edit rng) } else { game.confirm(edit rng) }
    expect game.round.route[2].child == at(4, 2)
    dogs.add(game.round.route[2].dog)
  }

  expect dogs == Set.of([at(9, 5), at(8, 5), at(9, 4)])
}

test "the child starts somewhere safe but not always the same, and the dog starts anywhere" {
  var rng = random.new(1), children = Set<Square>(), dogs = Set<Square>()
  for _ in 0..400 {
    started = Seeking.new(:hard, edit rng).round
    expect not sight.at_risk(started.known.latest().yard).at(started.placing().child)
    children.add(started.placing().child)
    dogs.add(started.placing().dog)
  }

  expect children.size >= 10 and dogs.size == 60
}

test "every tip is a legal move, and no move would uncover more shaded squares than the 20th" {
  set_time_limit(120s)
  var last_tips = 0
  for seed in 0..8 {
    // The child is Hard's, so that some rounds go the distance, and the tips are Easy's.
    var rng = random.new(seed)
    var game = Seeking { ..Seeking.new(:hard, edit rng), tips: Tips.new(:easy) }
    while not game.round.is_over() {
      game.ask_for_tip()
      (known, turn) = (game.round.known, game.round.moves_made())
      game.confirm(edit rng)
      expect game.round.moves_made() == turn + 1
      if turn == 19 {
        counts = known.latest().yard.options().map(option => shaded_in_sight(known, option.1))
        expect counts.max() == shaded_in_sight(known, game.round.known.latest().yard)
        last_tips += 1
      }

      game.play_computer(edit rng)
    }
  }

  expect last_tips > 0
}
