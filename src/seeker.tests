import ./grid { Direction }
import ./hider
import ./round { Round }
import ./sketches { at, shaded_in_sight, sketched, walk }
import ./yard { Mover }

type Habit = keeps_still | roams | careful

// Plays against a child with this habit, to the end of the round.
// It starts on `spot`, or else where the computer would hide.
fn played(seed: Int, habit: Habit, spot: Square? = none, level: Level = :hard) -> Round {
  var rng = random.new(seed)
  start = yard.deal(edit rng)
  hidden_at = spot else hider.choose_start(start, edit rng)
  placing = Placing { child: hidden_at, dog: hider.place_dog(edit rng) }
  var game = Round.new(start, placing)
  loop {
    game.seek(choose_move(game.known, level, edit rng))
    if game.is_over() { return game }

    Placing { child, dog } = game.placing()
    look = game.known.latest()
    unseen = child.steps().filter(to => look.sight.at(to) is not :plain)
    to = match habit {
      :keeps_still => child
      :roams => unseen[rng.below(unseen.size)]
      :careful => hider.choose_step(look.yard, child, :hard, edit rng)
    }

    game.step(Placing { child: to, dog: hider.wander(dog, edit rng) })
  }
}

fn finds_in_30_rounds(habit: Habit) -> Int {
  List.filled_by(30, seed => played(seed, habit)).count(game => game.phase() is :found)
}

test "it nearly always finds a child who takes no care" {
  set_time_limit(120s)
  expect finds_in_30_rounds(each(:keeps_still, :roams)) >= 25
}

test "it finds a child who keeps still in a top corner three times out of four" {
  set_time_limit(120s)
  corner = each(at(0, 0), at(9, 0))
  games = List.filled_by(30, seed => played(seed, :keeps_still, corner))
  expect games.count(game => game.phase() is :found) >= 23
}

test "against the computer's own hiding, it's a fair game" {
  set_time_limit(120s)
  expect 9 <= finds_in_30_rounds(:careful) <= 21
}

test "it whisks a towel aside when the feet must be the child's" {
  var rng = random.new(each(0..5))
  scene = sketched(["SSS.tt.SSS", "SSSSSSSSS."], at(4, 0), at(0, 0))
  var game = Round.new(scene, Placing { child: at(5, 1), dog: at(2, 0) })
  expect game.known.shading() == Set.of([at(5, 1)])
  game.seek(choose_move(game.known, :hard, edit rng))
  expect game.phase() is :found
}

test "it makes the same move wherever the unseen child really is" {
  var dealer = random.new(each(0..3))
  level = each(Level.all)
  scene = yard.deal(edit dealer)
  moves = [at(0, 0), at(9, 0), at(5, 1)].map(child => {
    var rng = random.new(7)
    choose_move(Round.new(scene, Placing { child, dog: at(4, 0) }).known, level, edit rng)
  })

  expect moves[0] == moves[1] and moves[0] == moves[2]
}

// Returns a round of seed 66 at its 20th move, with the child keeping still in the top right
// corner.
fn at_the_last_move() -> Round {
  (mum, b, h, k) = (Mover.searcher(:mum), Mover.piece(1), Mover.piece(7), Mover.piece(10))

  // Each is a move, and where the dog went after it.
  turns: List<(Mover, Direction, Square)> = [
    (mum, :right, at(6, 1)),
    (mum, :up, at(5, 1)),
    (k, :right, at(5, 0)),
    (mum, :left, at(5, 1)),
    (mum, :up, at(5, 1)),
    (h, :right, at(4, 1)),
    (mum, :up, at(4, 1)),
    (mum, :right, at(4, 1)),
    (mum, :right, at(3, 1)),
    (mum, :right, at(4, 1)),
    (mum, :right, at(3, 1)),
    (mum, :up, at(3, 2)),
    (mum, :left, at(4, 2)),
    (mum, :left, at(4, 3)),
    (mum, :left, at(5, 3)),
    (b, :right, at(6, 3)),
    (mum, :right, at(5, 3)),
    (mum, :left, at(5, 3)),
    (mum, :down, at(4, 3)),
  ]

  var rng = random.new(66)
  var game = Round.new(yard.deal(edit rng), Placing { child: at(9, 0), dog: at(6, 1) })
  for (mover, direction, dog) in turns {
    game.seek(Move { mover, direction })
    game.step(Placing { child: at(9, 0), dog })
  }

  game
}

test "its 20th move uncovers three shaded squares, where moving Mum left would" {
  var rng = random.new(each(0..5))
  known = at_the_last_move().known
  for move in [walk(:mum, :left), choose_move(known, each(Level.all), edit rng)] {
    expect shaded_in_sight(known, known.latest().yard.after(move)) == 3
  }
}

// Returns a round at its 20th move, after aimless moves. Returns none if one found the child.
fn after_aimless_moves(edit rng: Rng) -> Round? {
  start = yard.deal(edit rng)
  child = hider.choose_start(start, edit rng)
  var game = Round.new(start, Placing { child, dog: hider.place_dog(edit rng) })
  for _ in 0..19 {
    options = game.known.latest().yard.options()
    game.seek(options[rng.below(options.size)].0)
    if game.is_over() { return none }
    game.step(Placing { child, dog: hider.wander(game.placing().dog, edit rng) })
  }

  game
}

test "no move would uncover more shaded squares than its 20th, even if just one uncovers three" {
  set_time_limit(120s)
  var lone_threes = 0
  for seed in 0..40 {
    var rng = random.new(seed)
    game = after_aimless_moves(edit rng) else continue
    scene = game.known.latest().yard
    counts = scene.options().map(option => shaded_in_sight(game.known, option.1))
    for level in Level.all {
      chosen = choose_move(game.known, level, edit rng)
      expect counts.max() == shaded_in_sight(game.known, scene.after(chosen))
    }

    if counts.filter(count => count >= 3) == [3] { lone_threes += 1 }
  }

  expect lone_threes > 0
}

test "below Hard, it finds the child whenever one move would uncover every shaded square" {
  set_time_limit(120s)
  (level, habit) = (each(Level.easy, Level.medium), each(Habit.roams, Habit.careful))
  var chances = 0
  for seed in 0..40 {
    looks = played(seed, habit, level: level).known.looks
    var known = Knowledge.new(looks[0])
    for look in looks[1..] {
      shaded = known.shading()
      if look.event is :seeker_moved(_) and known.latest().yard.options().any(option => {
        view = sight.sight_in(option.1)
        shaded.all(square => view.at(square) is :plain)
      }) {
        expect look.seen.child is not none
        chances += 1
      }

      known.learn(look)
    }
  }

  expect chances > 0
}
