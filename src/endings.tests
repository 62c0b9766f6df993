// The end of a round on the screen: its result, its replay and the way into the next round.
import random
import ./app { Side }
import ./keystrokes { down, escape, left, right, up }
import ./player { Player, opening_time, replay_pace }
import ./replay { Replay }
import ./round { Round }
import ./screens { Screen }
import ./sight { Placing }
import ./sketches { at, two_sheets_and_a_towel }
import ./yard { Move }

// Returns a player who has walked Mum to and fro until supper. Each second Enter makes a move that
// was held for a look, and otherwise does nothing.
fn after_an_idle_search() -> Player {
  var player = Player.seeking(1, :hard)
  _ = player.press("{left}\r\r{right}\r\r".repeat(10))
  player
}

test "a round ends with its result, and then replays itself" {
  var player = after_an_idle_search()
  ending = player.screen()
  expect ending.contains("the kid is still hidden. You lose.") and ending.contains("Kid")
  expect player.wait(3s).contains("Ready or not")
  expect player.wait(replay_pace).contains("Mum went left")
  expect player.press(" ").contains("19 moves") and player.wait(10s).contains("19 moves")
  expect player.press(left).contains("20 moves")
}

test "after a round, r plays the same side again and x swaps" {
  (key, heading) = each(("r", "You're seeking"), ("x", "You're hiding"))
  var player = after_an_idle_search()
  screen = player.press(key)
  expect screen.contains(heading) and screen.contains("20 moves until supper")
}

test "a seed's second yard is the same whichever side played the first" {
  var seeking = after_an_idle_search(), hiding = Player.new(1, :hard)
  _ = hiding.press("2")
  while not hiding.wait(1s).contains("rematch") { _ = hiding.press("\r") }
  expect seeking.press("r") == hiding.press("x")
}

// Returns a hider on Hard, who has kept still on seed 7 and has just been found.
fn just_found() -> Player {
  var player = Player.new(7, :hard)
  _ = (player.press("2"), player.keep_still())
  expect player.screen().contains("found you in 13 moves")
  player
}

test "the arrows do nothing while the round is over, and the replay starts on time" {
  var player = just_found()
  ending = player.screen()
  expect ending.contains("The round is over")
  expect player.press(right) == ending and player.press(left) == ending
  expect ending.contains("\n Space play  r rematch") and not ending.contains("← →")
  expect player.wait(2499ms) == ending

  start = player.wait(1ms)
  expect start.contains("Replay") and start.contains("Ready or not")
  expect start.contains("← → step  Space pause")
  expect player.wait(replay_pace).contains("Sheet M slid left.")
  paused = player.press(left)
  expect paused.contains("Ready or not") and paused.contains("← → step  Space play")
  expect player.wait(10s) == paused
}

test "the rules start the wait for the replay afresh" {
  var player = just_found()
  _ = (player.wait(2s), player.press("?"), player.wait(3s))
  ending = player.press("?")
  expect ending.contains("The round is over") and player.wait(2499ms) == ending
  expect player.wait(1ms).contains("Ready or not")
}

test "while the round is over, Space starts the replay at once, and r, x and 0 leave" {
  (key, shown) = each(
    (" ", "Ready or not"),
    ("r", "Hide here?"),
    ("x", "You're seeking"),
    ("0", "play the hider"),
  )

  screen = just_found().press(key)
  expect screen.contains(shown) and screen.contains("Space pause") == (key == " ")
}

// Returns a player whose round has just ended. The child went left twice, and then up to a sheet.
fn at_the_end(side: Side, is_found: Bool) -> Player {
  scene = two_sheets_and_a_towel()
  var game = Round.new(scene, Placing { child: at(6, 2), dog: at(9, 5) })
  for turn in 0..19 {
    game.seek(Move { mover: :piece(2), direction: if turn % 2 == 0 { :left } else { :right } })
    game.step(Placing { child: [at(5, 2), at(4, 2)].get(turn) else at(4, 1), dog: at(9, 5) })
  }

  game.seek(Move { mover: if is_found { :searcher(:dad) } else { :piece(2) }, direction: :right })
  var player = Player.new(1, :hard)
  player.state.stage = :replay(Replay.new(game), side)
  player
}

test "each side is told truly who won" {
  (side, is_found, verdict) = each(
    (Side.seeker, true, "You win! You found the kid in 20 moves."),
    (Side.seeker, false, "Supper time, and the kid is still hidden. You lose."),
    (Side.hider, true, "Mum and Dad found you in 20 moves. You lose."),
    (Side.hider, false, "Supper time, and they never found you. You win!"),
  )

  expect at_the_end(side, is_found).screen().contains(verdict)
}

test "the replay draws the route, and steps back and forth along it" {
  var player = at_the_end(:seeker, is_found: false)
  ending = Screen.new(player.screen())
  expect ending.squares_with("Kid") == [at(4, 1)] and ending.squares_with("dog") == [at(9, 5)]
  expect ending.squares_with("←") == [at(5, 2), at(6, 2)] and ending.squares_with("↑") == [at(4, 2)]

  expect Screen.new(player.press(" {right.repeat(39)}")).squares_with("Kid") == [at(4, 1)]
  start = Screen.new(player.press(left.repeat(39)))
  expect start.squares_with("Kid") == [at(6, 2)] and start.squares_with("←").is_empty()
  expect Screen.new(player.press(right.repeat(2))).squares_with("Kid") == [at(5, 2)]
}

test "whatever else is pressed as a round ends, its replay starts as it would with no key" {
  (side, is_found) = (each(Side.seeker, Side.hider), each(true, false))
  keyboard = [left, right, up, down, escape, "\r", "\t", "1", "a", "t", "w"]
  for seed in 0..10 {
    var typing = at_the_end(side, is_found), silent = copy typing, rng = random.new(seed)
    expect typing.screen() == silent.screen()
    for key in rng.sample(keyboard, 4) {
      expect typing.press(key) == silent.screen()
      _ = (typing.wait(opening_time / 4), silent.wait(opening_time / 4))
    }

    expect typing.screen().contains("Ready or not") and typing.screen().contains("Space pause")
  }
}
