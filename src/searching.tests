// How Mum and Dad search, as a player who hides sees it on the screen.
import ./keystrokes { left, right }
import ./player { Player, computer_pause }
import ./screens { Screen }
import ./sketches { at }

test "on Hard, seed 7 finds a child on the spot that's offered in 13 moves" {
  var player = Player.new(7, :hard)
  _ = player.press("2")
  screens = player.keep_still()
  expect screens[0].contains("Sheet M slid left.") and screens[1].contains("Sheet K slid right.")
  expect screens[2].contains("Mum went right.")
  expect player.screen().contains("Mum and Dad found you in 13 moves. You lose.")
}

test "on Medium, Mum and Dad slide the towel that uncovers the only shaded square" {
  var player = Player.hiding(5, :medium)
  screens = player.take_steps([right, "", "", right])
  for turn, move in ["Dad went up.", "Dad went left.", "Dad went up.", "Towel C slid right."] {
    expect screens[turn].contains(move)
  }

  expect Screen.new(player.screen()).squares_with("░") == [at(7, 0)]
  ending = player.wait(computer_pause)
  expect ending.contains("Towel C slid left.")
  expect ending.contains("Mum and Dad found you in 5 moves. You lose.")
}

test "on Easy, Mum and Dad slide the towel that uncovers the only shaded square" {
  var player = Player.hiding(5, :easy)
  _ = player.take_steps([right, "", "", "", "", left])
  expect Screen.new(player.screen()).squares_with("░") == [at(5, 0)]
  ending = player.wait(computer_pause)
  expect ending.contains("Towel C slid right.")
  expect ending.contains("Mum and Dad found you in 7 moves. You lose.")
}

test "a hider who never moves is found" {
  var player = Player.new(1, :hard)
  var screen = player.press("2\r")
  for _ in 0..20 {
    screen = player.wait(1s)
    if screen.contains("The round is over") { break }
    _ = player.press("\r")
  }

  expect screen.contains("Found you!") and screen.contains("You lose.")
}

test "a hider who keeps still in a top corner loses on at least 75 of the seeds 1 to 100" {
  set_time_limit(300s)
  to_corner = each(left, right).repeat(5)
  var losses = 0
  for seed in 1..=100 {
    var player = Player.new(u64(seed), :hard)
    _ = player.press("2{to_corner}\r")
    while not player.wait(computer_pause).contains("The round is over") { _ = player.press("\r") }
    if player.screen().contains("You lose") { losses += 1 }
  }

  expect losses >= 75
}
