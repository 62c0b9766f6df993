import ./keystrokes {
  any_input, arrow_for, down, escape, keys_to_aim, keys_to_make, left, right, shift_tab, strokes_of,
  up,
}
import ./player { Player }
import ./screens { Reasoner, Screen, aim_on, figures_on, is_a_tip, prompt_on, woofs_on }
import ./sketches { at, looks_along, sketched }

test "the title screen has all of the rules, and offers both sides" {
  screen = Player.new(1, :hard).screen()
  expect screen.contains("Feet Beneath the Sheets") and screen.contains("until supper.")
  expect screen.contains("1 play the seeker  2 play the hider")
}

test "the level starts on Medium, and the arrows change it, stopping at each end" {
  var player = Player.launched(7)
  expect player.screen().contains("Level:  Easy  ‹Medium›  Hard")
    and player.screen().contains("← → level")
  expect player.press(right.repeat(2)).contains("Level:  Easy   Medium  ‹Hard›")
  expect player.press(left).contains("‹Medium›")
  expect player.press(left.repeat(2)).contains("Level: ‹Easy›  Medium   Hard")
  expect player.press(right).contains("‹Medium›")
}

test "each level deals the same yard, and nothing in a round changes the level" {
  level = each(Level.all)
  var player = Player.seeking(7, level)
  start = Screen.new(player.screen())
  expect start.squares_with("Mum") == [at(2, 5)] and start.squares_with("Dad") == [at(7, 5)]
  expect player.state.stage is :seeking(game)
    and Player.seeking(7, :hard).state.stage is :seeking(on_hard)
    and game.picture() == on_hard.picture()

  before = player.screen()
  expect before.contains("Level: {level.title}")
  expect player.press("?{each(left, right)}\r") == before and player.press("0") == before
  expect player.press("{left}{left}{right}").contains("Level: {level.title}")
}

test "on Hard, seed 7 finds a child on the spot that's offered in 13 moves" {
  var player = Player.new(7, :hard)
  _ = player.press("2")
  screens = player.keep_still()
  expect screens[0].contains("Sheet M slid left.") and screens[1].contains("Sheet K slid right.")
  expect screens[2].contains("Mum went right.")
  expect player.screen().contains("Mum and Dad found you in 13 moves. You lose.")
}

test "on Medium, Mum and Dad slide the towel that uncovers the only shaded square" {
  var player = Player.hiding(5, :medium)
  screens = player.take_steps([right, "", "", right])
  for turn, move in ["Dad went up.", "Dad went left.", "Dad went up.", "Towel C slid right."] {
    expect screens[turn].contains(move)
  }

  expect Screen.new(player.screen()).squares_with("░") == [at(7, 0)]
  ending = player.wait(computer_pause)
  expect ending.contains("Towel C slid left.")
  expect ending.contains("Mum and Dad found you in 5 moves. You lose.")
}

test "on Easy, Mum and Dad slide the towel that uncovers the only shaded square" {
  var player = Player.hiding(5, :easy)
  _ = player.take_steps([right, "", "", "", "", left])
  expect Screen.new(player.screen()).squares_with("░") == [at(5, 0)]
  ending = player.wait(computer_pause)
  expect ending.contains("Towel C slid right.")
  expect ending.contains("Mum and Dad found you in 7 moves. You lose.")
}

test "the hider's pages and the replay show the level, and r and x keep it" {
  level = each(Level.all)
  var player = Player.new(7, level)
  var screens: List<Text> = [player.press("2")]
  screens.append(player.keep_still())
  for keys in [" ", right, left, each("r", "x")] { screens.push(player.press(keys)) }
  expect screens.all(screen => screen.contains("Level: {level.title}"))
  expect player.state.stage is not :replay(_, _)
}

test "0 leaves a replay for the title screen, where the round has counted once, on its level" {
  var player = Player.new(7, :hard)
  _ = player.press("2")
  _ = player.keep_still()
  expect player.screen().contains("r rematch  x swap  0 title")
  for _ in 0..2 {
    expect player.press(" ").contains("Ready or not")
    for _ in 0..player.looks() { _ = player.wait(replay_pace) }
    expect player.screen().contains("Found you!") and player.screen().contains("Space play")
  }

  hard = player.press("0")
  expect hard.contains("‹Hard›") and hard.contains("Seeking: won 0 of 0    Hiding: won 0 of 1")
  medium = player.press(left)
  expect medium.contains("‹Medium›")
    and medium.contains("Seeking: won 0 of 0    Hiding: won 0 of 0")
  expect player.press("1").contains("Level: Medium")

  var swapping = Player.new(7, :hard)
  _ = (swapping.press("2"), swapping.keep_still(), swapping.press("x"))
  expect player.state.stage is :seeking(game)
    and swapping.state.stage is :seeking(swapped)
    and game.picture() == swapped.picture()
}

test "0 does nothing to a hider" {
  var player = Player.new(7, :hard)
  for keys in ["2", "\r"] { expect player.press(keys) == player.press("0") }
}

test "the tally has each level's wins and rounds on each side, however the rounds were started" {
  set_time_limit(120s)
  var player = Player.launched(3), results = List<(Level, Side, Bool)>()
  for level in [Level.easy, Level.hard, Level.medium, Level.easy] {
    _ = player.press("{left}{left}{right.repeat(Int(level))}")
    for (key, side) in [
      ("1", Side.seeker),
      ("r", Side.seeker),
      ("x", Side.hider),
      ("r", Side.hider),
    ] {
      _ = player.press(key)
      results.push((level, side, player.play_idly()))
    }

    title = player.press("0")
    for (name, side) in [("Seeking", Side.seeker), ("Hiding", Side.hider)] {
      (won, lost) = (
        results.count(each => each == (level, side, true)),
        results.count(each => each == (level, side, false)),
      )
      expect title.contains("{name}: won {won} of {won + lost}")
    }
  }

  // Each side has both won and lost.
  expect Set.of(results.map(each => (each.1, each.2))).size == 4
}

test "the hider picks a spot, and steps after the computer has moved" {
  var player = Player.new(1, :hard)
  expect player.press("2{left}").contains("Hide here?")
  expect player.press("\r").contains("thinking")
  answered = player.wait(1s)
  expect answered.contains("19 moves") and answered.contains("Keep still?")
  expect player.press(right).contains("Step right?")
  expect player.press(" ").contains("secret step")
  expect player.wait(1s).contains("18 moves")
}

test "the seeker aims and confirms, and the child steps after a pause" {
  var player = Player.seeking(1, :hard)
  expect player.screen().contains("20 moves until supper")
  expect player.press("2{right}").contains("Dad would go right")
  moved = player.press("\r")
  expect moved.contains("Dad went right") and moved.contains("19 moves")
  expect not moved.contains("secret step") and player.wait(1s).contains("secret step")
}

test "Esc takes an aim back, on either side" {
  var seeking = Player.seeking(1, :hard), hiding = Player.new(1, :hard)
  expect seeking.press(left).contains("Mum would go left")
  expect seeking.press("{escape}\r").contains("Mum is picked")
  expect seeking.screen().contains("20 moves")

  _ = hiding.press("2\r")
  _ = hiding.wait(1s)
  expect hiding.press(left).contains("Step left?") and hiding.press(escape).contains("Keep still?")
}

test "washing is picked by its letter in either case, or by Tab" {
  expect Player.seeking(1, :hard).press(each("b", "B", "\t\t\t", "c{shift_tab}")).contains("‹B›")
}

test "s turns the shading off and on" {
  var player = Player.seeking(1, :hard)
  expect player.screen().contains("░")
  expect not player.press("s").contains("░")
  expect player.press("s").contains("░")
}

test "a window that's too small says so, and takes no moves" {
  var player = Player.seeking(1, :hard)
  player.session.resize(each((79, 24), (80, 23)))
  expect player.press("{left}\r").contains("needs a window of 80 by 24")
  player.session.resize((100, 30))
  expect player.screen().contains("20 moves until supper")
}

test "a hider who never moves is found" {
  var player = Player.new(1, :hard)
  var screen = player.press("2\r")
  for _ in 0..20 {
    screen = player.wait(1s)
    if screen.contains("The round is over") { break }
    _ = player.press("\r")
  }

  expect screen.contains("Found you!") and screen.contains("You lose.")
}

test "a hider who keeps still in a top corner loses on at least 75 of the seeds 1 to 100" {
  set_time_limit(300s)
  to_corner = each(left, right).repeat(5)
  var losses = 0
  for seed in 1..=100 {
    var player = Player.new(u64(seed), :hard)
    _ = player.press("2{to_corner}\r")
    while not player.wait(computer_pause).contains("The round is over") { _ = player.press("\r") }
    if player.screen().contains("You lose") { losses += 1 }
  }

  expect losses >= 75
}

test "an Enter that's ignored doesn't change how a seed plays out" {
  screens = ["2\r", "2\r\r"].map(start => {
    var player = Player.new(7, :hard)
    _ = player.press(start)
    for _ in 0..3 {
      _ = player.wait(1s)
      _ = player.press("\r")
    }

    player.wait(1s)
  })

  expect screens[0] == screens[1]
}

test "? shows the rules, and the round waits for them" {
  var player = Player.new(1, :hard)
  expect player.press("2\r?").contains("The dog wanders too.")
  _ = player.wait(10s)
  expect player.press(each("\r", "?")).contains("20 moves until supper")
}

test "the rules explain levels and tips, and t does nothing there" {
  var player = Player.seeking(1, :hard)
  page = player.press("?")
  expect page.contains("The level sets how well") and page.contains("Nothing happens until Enter.")
  expect page.contains("Enter back to the yard  q quit") and not page.contains("…")
  expect player.press("t") == page and player.press("\r").contains("Tips left: 1")
}

test "the rules explain the whistle" {
  page = Player.seeking(1, :hard).press("?")
  expect page.contains("press w to whistle") and page.contains("until the seeker's next move.")
}

test "whatever is typed, nothing panics or is cut off" {
  set_time_limit(120s)
  seed = each(0..4)
  var player = Player.new(u64(seed), each(Level.all)), rng = random.new(seed), replays = 0
  _ = player.press(if seed % 2 == 0 { "1" } else { "2" })
  for _ in 0..300 {
    _ = player.press(any_input(edit rng))
    screen = player.wait(if rng.below(2) == 0 { 1s } else { 100ms })
    expect screen.contains("q quit") and not screen.replace("thinking…", "").contains("…")
    if player.state.stage is :replay(_, _) { replays += 1 }
  }

  expect replays > 0
}

test "a key or a wait that doesn't move the round on leaves the luck as it was" {
  set_time_limit(120s)
  seed = each(0..4)
  var player = Player.new(u64(seed), each(Level.all)), rng = random.new(seed)
  _ = player.press(if seed % 2 == 0 { "1" } else { "2" })
  for _ in 0..300 {
    (looks, luck) = (player.looks(), player.state.rng.stand_in())
    keys = any_input(edit rng)
    _ = if rng.below(4) == 0 { player.wait(500ms) } else { player.press(keys) }
    if player.looks() == looks { expect player.state.rng.stand_in() == luck }
  }
}
