import ./grid { Square }
import ./keystrokes {
  any_input, arrow_for, down, escape, keys_to_aim, keys_to_make, left, right, shift_tab, strokes_of,
  up,
}
import ./player { Player }
import ./round { Round }
import ./screens { Reasoner, Screen, aim_on, figures_on, is_a_tip, prompt_on, woofs_on }
import ./sight { Placing }
import ./sketches { at, looks_along, sketched }
import ./yard { Move }

test "the title screen has all of the rules, and offers both sides" {
  screen = Player.new(1, :hard).screen()
  expect screen.contains("Feet Beneath the Sheets") and screen.contains("until supper.")
  expect screen.contains("1 play the seeker  2 play the hider")
}

test "the level starts on Medium, and the arrows change it, stopping at each end" {
  var player = Player.launched(7)
  expect player.screen().contains("Level:  Easy  ‹Medium›  Hard")
    and player.screen().contains("← → level")
  expect player.press(right.repeat(2)).contains("Level:  Easy   Medium  ‹Hard›")
  expect player.press(left).contains("‹Medium›")
  expect player.press(left.repeat(2)).contains("Level: ‹Easy›  Medium   Hard")
  expect player.press(right).contains("‹Medium›")
}

test "each level deals the same yard, and nothing in a round changes the level" {
  level = each(Level.all)
  var player = Player.seeking(7, level)
  start = Screen.new(player.screen())
  expect start.squares_with("Mum") == [at(2, 5)] and start.squares_with("Dad") == [at(7, 5)]
  expect player.state.stage is :seeking(game)
    and Player.seeking(7, :hard).state.stage is :seeking(on_hard)
    and game.picture() == on_hard.picture()

  before = player.screen()
  expect before.contains("Level: {level.title}")
  expect player.press("?{each(left, right)}\r") == before and player.press("0") == before
  expect player.press("{left}{left}{right}").contains("Level: {level.title}")
}

test "on Hard, seed 7 finds a child on the spot that's offered in 13 moves" {
  var player = Player.new(7, :hard)
  _ = player.press("2")
  screens = player.keep_still()
  expect screens[0].contains("Sheet M slid left.") and screens[1].contains("Sheet K slid right.")
  expect screens[2].contains("Mum went right.")
  expect player.screen().contains("Mum and Dad found you in 13 moves. You lose.")
}

test "on Medium, Mum and Dad slide the towel that uncovers the only shaded square" {
  var player = Player.hiding(5, :medium)
  screens = player.take_steps([right, "", "", right])
  for turn, move in ["Dad went up.", "Dad went left.", "Dad went up.", "Towel C slid right."] {
    expect screens[turn].contains(move)
  }

  expect Screen.new(player.screen()).squares_with("░") == [at(7, 0)]
  ending = player.wait(computer_pause)
  expect ending.contains("Towel C slid left.")
  expect ending.contains("Mum and Dad found you in 5 moves. You lose.")
}

test "on Easy, Mum and Dad slide the towel that uncovers the only shaded square" {
  var player = Player.hiding(5, :easy)
  _ = player.take_steps([right, "", "", "", "", left])
  expect Screen.new(player.screen()).squares_with("░") == [at(5, 0)]
  ending = player.wait(computer_pause)
  expect ending.contains("Towel C slid right.")
  expect ending.contains("Mum and Dad found you in 7 moves. You lose.")
}

test "the hider's pages and the replay show the level, and r and x keep it" {
  level = each(Level.all)
  var player = Player.new(7, level)
  var screens: List<Text> = [player.press("2")]
  screens.append(player.keep_still())
  for keys in [" ", right, left, each("r", "x")] { screens.push(player.press(keys)) }
  expect screens.all(screen => screen.contains("Level: {level.title}"))
  expect player.state.stage is not :replay(_, _)
}

test "0 leaves a replay for the title screen, where the round has counted once, on its level" {
  var player = Player.new(7, :hard)
  _ = player.press("2")
  _ = player.keep_still()
  expect player.screen().contains("r rematch  x swap  0 title")
  for _ in 0..2 {
    expect player.press(" ").contains("Ready or not")
    for _ in 0..player.looks() { _ = player.wait(replay_pace) }
    expect player.screen().contains("Found you!") and player.screen().contains("Space play")
  }

  hard = player.press("0")
  expect hard.contains("‹Hard›") and hard.contains("Seeking: won 0 of 0    Hiding: won 0 of 1")
  medium = player.press(left)
  expect medium.contains("‹Medium›")
    and medium.contains("Seeking: won 0 of 0    Hiding: won 0 of 0")
  expect player.press("1").contains("Level: Medium")

  var swapping = Player.new(7, :hard)
  _ = (swapping.press("2"), swapping.keep_still(), swapping.press("x"))
  expect player.state.stage is :seeking(game)
    and swapping.state.stage is :seeking(swapped)
    and game.picture() == swapped.picture()
}

test "0 does nothing to a hider" {
  var player = Player.new(7, :hard)
  for keys in ["2", "\r"] { expect player.press(keys) == player.press("0") }
}

test "the tally has each level's wins and rounds on each side, however the rounds were started" {
  set_time_limit(120s)
  var player = Player.launched(3), results = List<(Level, Side, Bool)>()
  for level in [Level.easy, Level.hard, Level.medium, Level.easy] {
    _ = player.press("{left}{left}{right.repeat(Int(level))}")
    for (key, side) in [
      ("1", Side.seeker),
      ("r", Side.seeker),
      ("x", Side.hider),
      ("r", Side.hider),
    ] {
      _ = player.press(key)
      results.push((level, side, player.play_idly()))
    }

    title = player.press("0")
    for (name, side) in [("Seeking", Side.seeker), ("Hiding", Side.hider)] {
      (won, lost) = (
        results.count(each => each == (level, side, true)),
        results.count(each => each == (level, side, false)),
      )
      expect title.contains("{name}: won {won} of {won + lost}")
    }
  }

  // Each side has both won and lost.
  expect Set.of(results.map(each => (each.1, each.2))).size == 4
}

test "the hider picks a spot, and steps after the computer has moved" {
  var player = Player.new(1, :hard)
  expect player.press("2{left}").contains("Hide here?")
  expect player.press("\r").contains("thinking")
  answered = player.wait(1s)
  expect answered.contains("19 moves") and answered.contains("Keep still?")
  expect player.press(right).contains("Step right?")
  expect player.press(" ").contains("secret step")
  expect player.wait(1s).contains("18 moves")
}

test "the seeker aims and confirms, and the child steps after a pause" {
  var player = Player.seeking(1, :hard)
  expect player.screen().contains("20 moves until supper")
  expect player.press("2{right}").contains("Dad would go right")
  moved = player.press("\r")
  expect moved.contains("Dad went right") and moved.contains("19 moves")
  expect not moved.contains("secret step") and player.wait(1s).contains("secret step")
}

test "Esc takes an aim back, on either side" {
  var seeking = Player.seeking(1, :hard), hiding = Player.new(1, :hard)
  expect seeking.press(left).contains("Mum would go left")
  expect seeking.press("{escape}\r").contains("Mum is picked")
  expect seeking.screen().contains("20 moves")

  _ = hiding.press("2\r")
  _ = hiding.wait(1s)
  expect hiding.press(left).contains("Step left?") and hiding.press(escape).contains("Keep still?")
}

test "washing is picked by its letter in either case, or by Tab" {
  expect Player.seeking(1, :hard).press(each("b", "B", "\t\t\t", "c{shift_tab}")).contains("‹B›")
}

test "s turns the shading off and on" {
  var player = Player.seeking(1, :hard)
  expect player.screen().contains("░")
  expect not player.press("s").contains("░")
  expect player.press("s").contains("░")
}

test "a window that's too small says so, and takes no moves" {
  var player = Player.seeking(1, :hard)
  player.session.resize(each((79, 24), (80, 23)))
  expect player.press("{left}\r").contains("needs a window of 80 by 24")
  player.session.resize((100, 30))
  expect player.screen().contains("20 moves until supper")
}

// Returns a player who has walked Mum to and fro until supper. Each second Enter makes a move that
// was held for a look, and otherwise does nothing.
fn after_an_idle_search() -> Player {
  var player = Player.seeking(1, :hard)
  _ = player.press("{left}\r\r{right}\r\r".repeat(10))
  player
}

test "a round ends with its result, and then replays itself" {
  var player = after_an_idle_search()
  ending = player.screen()
  expect ending.contains("the kid is still hidden. You lose.") and ending.contains("Kid")
  expect player.wait(3s).contains("Ready or not")
  expect player.wait(replay_pace).contains("Mum went left")
  expect player.press(" ").contains("19 moves") and player.wait(10s).contains("19 moves")
  expect player.press(left).contains("20 moves")
}

// Returns a hider on Hard, who has kept still on seed 7 and has just been found.
fn just_found() -> Player {
  var player = Player.new(7, :hard)
  _ = (player.press("2"), player.keep_still())
  expect player.screen().contains("found you in 13 moves")
  player
}

test "the arrows do nothing while the round is over, and the replay starts on time" {
  var player = just_found()
  ending = player.screen()
  expect ending.contains("The round is over")
  expect player.press(right) == ending and player.press(left) == ending
  expect ending.contains("\n Space play  r rematch") and not ending.contains("← →")
  expect player.wait(2499ms) == ending

  start = player.wait(1ms)
  expect start.contains("Replay") and start.contains("Ready or not")
  expect start.contains("← → step  Space pause")
  expect player.wait(replay_pace).contains("Sheet M slid left.")
  paused = player.press(left)
  expect paused.contains("Ready or not") and paused.contains("← → step  Space play")
  expect player.wait(10s) == paused
}

test "whatever else is pressed as a round ends, its replay starts as it would with no key" {
  (side, is_found) = (each(Side.seeker, Side.hider), each(true, false))
  keyboard = [left, right, up, down, escape, "\r", "\t", "1", "a", "t", "w"]
  for seed in 0..10 {
    var typing = at_the_end(side, is_found), silent = copy typing, rng = random.new(seed)
    expect typing.screen() == silent.screen()
    for key in rng.sample(keyboard, 4) {
      expect typing.press(key) == silent.screen()
      _ = (typing.wait(opening_time / 4), silent.wait(opening_time / 4))
    }

    expect typing.screen().contains("Ready or not") and typing.screen().contains("Space pause")
  }
}

test "while the round is over, Space starts the replay at once, and r, x and 0 leave" {
  (key, shown) = each(
    (" ", "Ready or not"),
    ("r", "Hide here?"),
    ("x", "You're seeking"),
    ("0", "play the hider"),
  )

  screen = just_found().press(key)
  expect screen.contains(shown) and screen.contains("Space pause") == (key == " ")
}

test "after a round, r plays the same side again and x swaps" {
  (key, heading) = each(("r", "You're seeking"), ("x", "You're hiding"))
  var player = after_an_idle_search()
  screen = player.press(key)
  expect screen.contains(heading) and screen.contains("20 moves until supper")
}

test "a hider who never moves is found" {
  var player = Player.new(1, :hard)
  var screen = player.press("2\r")
  for _ in 0..20 {
    screen = player.wait(1s)
    if screen.contains("The round is over") { break }
    _ = player.press("\r")
  }

  expect screen.contains("Found you!") and screen.contains("You lose.")
}

test "a hider who keeps still in a top corner loses on at least 75 of the seeds 1 to 100" {
  set_time_limit(300s)
  to_corner = each(left, right).repeat(5)
  var losses = 0
  for seed in 1..=100 {
    var player = Player.new(u64(seed), :hard)
    _ = player.press("2{to_corner}\r")
    while not player.wait(computer_pause).contains("The round is over") { _ = player.press("\r") }
    if player.screen().contains("You lose") { losses += 1 }
  }

  expect losses >= 75
}

test "an Enter that's ignored doesn't change how a seed plays out" {
  screens = ["2\r", "2\r\r"].map(start => {
    var player = Player.new(7, :hard)
    _ = player.press(start)
    for _ in 0..3 {
      _ = player.wait(1s)
      _ = player.press("\r")
    }

    player.wait(1s)
  })

  expect screens[0] == screens[1]
}

test "a seed's second yard is the same whichever side played the first" {
  var seeking = after_an_idle_search(), hiding = Player.new(1, :hard)
  _ = hiding.press("2")
  while not hiding.wait(1s).contains("rematch") { _ = hiding.press("\r") }
  expect seeking.press("r") == hiding.press("x")
}

test "? shows the rules, and the round waits for them" {
  var player = Player.new(1, :hard)
  expect player.press("2\r?").contains("The dog wanders too.")
  _ = player.wait(10s)
  expect player.press(each("\r", "?")).contains("20 moves until supper")
}

test "the rules explain levels and tips, and t does nothing there" {
  var player = Player.seeking(1, :hard)
  page = player.press("?")
  expect page.contains("The level sets how well") and page.contains("Nothing happens until Enter.")
  expect page.contains("Enter back to the yard  q quit") and not page.contains("…")
  expect player.press("t") == page and player.press("\r").contains("Tips left: 1")
}

test "the rules explain the whistle" {
  page = Player.seeking(1, :hard).press("?")
  expect page.contains("press w to whistle") and page.contains("until the seeker's next move.")
}

test "the seeker's whole screen is the same wherever the unseen child and dog are" {
  var rng = random.new(each(0..3))
  scene = yard.deal(edit rng)

  // The top row is further from the searchers than they can see, even after one move.
  histories = [(at(0, 0), at(9, 0)), (at(7, 0), at(2, 0))].map(((child, dog)) => {
    var player = Player.new(1, :hard)
    player.plant(Round.new(scene, Placing { child, dog }))
    var frames = List<List<List<Run>>>()
    for keys in ["", "a{right}", "s", "s", "2{up}", left, "\r"] {
      player.session.send_keys(keys)
      frames.push(player.frame().runs())
    }

    frames
  })

  expect histories[0] == histories[1]
}

// Returns the frames that a seeker sees as they pick, aim and wait for the step.
fn frames_at(game: Round) -> List<List<List<Run>>> {
  var player = Player.new(1, :hard), frames = List<List<List<Run>>>()
  player.plant(game)
  for keys in ["", left, down, "a", right, "h{left}", "h{right}", "s", "?", "?"] {
    player.session.send_keys(keys)
    frames.push(player.frame().runs())
  }

  // The pause before the step is as long as ever.
  _ = player.wait(computer_pause - 1ms)
  frames.push(player.frame().runs())
  if game.phase() is :hider_to_step { expect player.wait(1ms).contains("secret step") }
  frames
}

test "the seeker's whole screen is the same whoever the feet belong to" {
  first = [at(4, 2), at(4, 1), at(5, 1), at(5, 2)]
  (second, feet) = each(
    ([at(7, 3), at(7, 2), at(7, 1), at(7, 1)], [0, 0, 1, 1, 2, 2, 1]),
    ([at(5, 3), at(5, 2), at(5, 1), at(6, 1)], [0, 0, 1, 1, 1, 1, 1]),
  )

  (real, swapped) = (looks_along(first, second), looks_along(second, first))
  for look, game in real {
    expect game.known.latest().seen.feet.size == feet[look]
    expect frames_at(game) == frames_at(swapped[look])
  }
}

test "the seeker's whole screen is the same whether the unseen child steps or keeps still" {
  dog = [at(0, 2), at(0, 1), at(0, 0), at(1, 0)]
  steps = looks_along([at(4, 2), at(4, 3), at(5, 3), at(5, 2)], dog)
  keeps_still = looks_along([at(9, 5); 4], dog)
  for look, game in steps { expect frames_at(game) == frames_at(keeps_still[look]) }
}

test "through whole rounds, the shading is just what a seeker could work out from the screen" {
  set_time_limit(120s)
  var feet_seen = Set<Int>(), dogs_seen = 0
  var players = List.filled_by(9, seed => Player.seeking(u64(seed), :hard))

  // Two lots of feet are rare, so one round starts with them.
  players[8].plant(looks_along([at(4, 1)], [at(8, 1)])[0])
  for seed, edit player in players {
    var rng = random.new(seed), reasoner = Reasoner.new()
    for _ in 0..2 * round.turns {
      screen = Screen.new(player.screen())
      :seeking(game) = player.state.stage else break
      reasoner.study(screen)
      expect screen.squares_with("░") == reasoner.possible_squares()
      expect screen.squares_with("░").has(game.round.placing().child)
      feet_seen.add(screen.squares_with(board.feet_glyph).size)
      dogs_seen += screen.squares_with("dog").size

      if game.round.phase() is :hider_to_step {
        _ = player.wait(computer_pause)
        reasoner.allow_a_step()
      } else {
        player.play_well(edit rng)
      }
    }

    expect player.state.stage is :replay(_, _)
  }

  expect feet_seen == Set.of([0, 1, 2]) and dogs_seen > 0
}

test "the hider's board shows where things really are, what's at risk and what the seeker knows" {
  var player = Player.hiding(u64(each(0..3)), :hard), marks_seen = 0
  for turn in 0..round.turns {
    screen = Screen.new(player.wait(1s))
    :hiding(game) = player.state.stage else break
    Placing { child, dog } = game.round.placing()
    expect screen.squares_with("You") == [child] and screen.squares_with("dog") == [dog]
    expect Set.of(screen.squares_with("░")) == game.round.known.shading()
    expect Set.of(screen.squares_with("!")) == game.picture().risky
    marks_seen += screen.squares_with("!").size

    // A refused step stays aimed, so the child takes it back and keeps still.
    answer = player.press("{arrow_for(Direction.all[turn % 4])}\r")
    if answer.contains("You can't: it's in plain sight.") { _ = player.press("{escape}\r") }
  }

  expect marks_seen > 0
}

// Returns a player whose round has just ended. The child went left twice, and then up to a sheet.
fn at_the_end(side: Side, is_found: Bool) -> Player {
  scene = sketched(["SSS.SSS.tt"], at(4, 0), at(0, 0))
  var game = Round.new(scene, Placing { child: at(6, 2), dog: at(9, 5) })
  for turn in 0..19 {
    game.seek(Move { mover: :piece(2), direction: if turn % 2 == 0 { :left } else { :right } })
    game.step(Placing { child: [at(5, 2), at(4, 2)].get(turn) else at(4, 1), dog: at(9, 5) })
  }

  game.seek(Move { mover: if is_found { :searcher(:dad) } else { :piece(2) }, direction: :right })
  var player = Player.new(1, :hard)
  player.state.stage = :replay(Replay.new(game), side)
  player
}

test "each side is told truly who won" {
  (side, is_found, verdict) = each(
    (Side.seeker, true, "You win! You found the kid in 20 moves."),
    (Side.seeker, false, "Supper time, and the kid is still hidden. You lose."),
    (Side.hider, true, "Mum and Dad found you in 20 moves. You lose."),
    (Side.hider, false, "Supper time, and they never found you. You win!"),
  )

  expect at_the_end(side, is_found).screen().contains(verdict)
}

test "the replay draws the route, and steps back and forth along it" {
  var player = at_the_end(:seeker, is_found: false)
  ending = Screen.new(player.screen())
  expect ending.squares_with("Kid") == [at(4, 1)] and ending.squares_with("dog") == [at(9, 5)]
  expect ending.squares_with("←") == [at(5, 2), at(6, 2)] and ending.squares_with("↑") == [at(4, 2)]

  expect Screen.new(player.press(" {right.repeat(39)}")).squares_with("Kid") == [at(4, 1)]
  start = Screen.new(player.press(left.repeat(39)))
  expect start.squares_with("Kid") == [at(6, 2)] and start.squares_with("←").is_empty()
  expect Screen.new(player.press(right.repeat(2))).squares_with("Kid") == [at(5, 2)]
}

test "whatever is typed, nothing panics or is cut off" {
  set_time_limit(120s)
  seed = each(0..4)
  var player = Player.new(u64(seed), each(Level.all)), rng = random.new(seed), replays = 0
  _ = player.press(if seed % 2 == 0 { "1" } else { "2" })
  for _ in 0..300 {
    _ = player.press(any_input(edit rng))
    screen = player.wait(if rng.below(2) == 0 { 1s } else { 100ms })
    expect screen.contains("q quit") and not screen.replace("thinking…", "").contains("…")
    if player.state.stage is :replay(_, _) { replays += 1 }
  }

  expect replays > 0
}

test "a key or a wait that doesn't move the round on leaves the luck as it was" {
  set_time_limit(120s)
  seed = each(0..4)
  var player = Player.new(u64(seed), each(Level.all)), rng = random.new(seed)
  _ = player.press(if seed % 2 == 0 { "1" } else { "2" })
  for _ in 0..300 {
    (looks, luck) = (player.looks(), player.state.rng.stand_in())
    keys = any_input(edit rng)
    _ = if rng.below(4) == 0 { player.wait(500ms) } else { player.press(keys) }
    if player.looks() == looks { expect player.state.rng.stand_in() == luck }
  }
}
