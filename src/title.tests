// The title screen, with the level that's chosen there and its tally.
import ./keystrokes { left, right }
import ./player { Player, replay_pace }
import ./screens { Screen }
import ./sketches { at }

test "the title screen has all of the rules, and offers both sides" {
  screen = Player.new(1, :hard).screen()
  expect screen.contains("Feet Beneath the Sheets") and screen.contains("until supper.")
  expect screen.contains("1 play the seeker  2 play the hider")
}

test "the level starts on Medium, and the arrows change it, stopping at each end" {
  var player = Player.launched(7)
  expect player.screen().contains("Level:  Easy  ‹Medium›  Hard")
    and player.screen().contains("← → level")
  expect player.press(right.repeat(2)).contains("Level:  Easy   Medium  ‹Hard›")
  expect player.press(left).contains("‹Medium›")
  expect player.press(left.repeat(2)).contains("Level: ‹Easy›  Medium   Hard")
  expect player.press(right).contains("‹Medium›")
}

test "each level deals the same yard, and nothing in a round changes the level" {
  level = each(Level.all)
  var player = Player.seeking(7, level)
  start = Screen.new(player.screen())
  expect start.squares_with("Mum") == [at(2, 5)] and start.squares_with("Dad") == [at(7, 5)]
  expect player.state.stage is :seeking(game)
    and Player.seeking(7, :hard).state.stage is :seeking(on_hard)
    and game.picture() == on_hard.picture()

  before = player.screen()
  expect before.contains("Level: {level.title}")
  expect player.press("?{each(left, right)}\r") == before and player.press("0") == before
  expect player.press("{left}{left}{right}").contains("Level: {level.title}")
}

test "the hider's pages and the replay show the level, and r and x keep it" {
  level = each(Level.all)
  var player = Player.new(7, level)
  var screens: List<Text> = [player.press("2")]
  screens.append(player.keep_still())
  for keys in [" ", right, left, each("r", "x")] { screens.push(player.press(keys)) }
  expect screens.all(screen => screen.contains("Level: {level.title}"))
  expect player.state.stage is not :replay(_, _)
}

test "0 leaves a replay for the title screen, where the round has counted once, on its level" {
  var player = Player.new(7, :hard)
  _ = player.press("2")
  _ = player.keep_still()
  expect player.screen().contains("r rematch  x swap  0 title")
  for _ in 0..2 {
    expect player.press(" ").contains("Ready or not")
    for _ in 0..player.looks() { _ = player.wait(replay_pace) }
    expect player.screen().contains("Found you!") and player.screen().contains("Space play")
  }

  hard = player.press("0")
  expect hard.contains("‹Hard›") and hard.contains("Seeking: won 0 of 0    Hiding: won 0 of 1")
  medium = player.press(left)
  expect medium.contains("‹Medium›")
    and medium.contains("Seeking: won 0 of 0    Hiding: won 0 of 0")
  expect player.press("1").contains("Level: Medium")

  var swapping = Player.new(7, :hard)
  _ = (swapping.press("2"), swapping.keep_still(), swapping.press("x"))
  expect player.state.stage is :seeking(game)
    and swapping.state.stage is :seeking(swapped)
    and game.picture() == swapped.picture()
}

test "0 does nothing to a hider" {
  var player = Player.new(7, :hard)
  for keys in ["2", "\r"] { expect player.press(keys) == player.press("0") }
}

test "the tally has each level's wins and rounds on each side, however the rounds were started" {
  set_time_limit(120s)
  var player = Player.launched(3), results = List<(Level, Side, Bool)>()
  for level in [Level.easy, Level.hard, Level.medium, Level.easy] {
    _ = player.press("{left}{left}{right.repeat(Int(level))}")
    for (key, side) in [
      ("1", Side.seeker),
      ("r", Side.seeker),
      ("x", Side.hider),
      ("r", Side.hider),
    ] {
      _ = player.press(key)
      results.push((level, side, player.play_idly()))
    }

    title = player.press("0")
    for (name, side) in [("Seeking", Side.seeker), ("Hiding", Side.hider)] {
      (won, lost) = (
        results.count(each => each == (level, side, true)),
        results.count(each => each == (level, side, false)),
      )
      expect title.contains("{name}: won {won} of {won + lost}")
    }
  }

  // Each side has both won and lost.
  expect Set.of(results.map(each => (each.1, each.2))).size == 4
}
