// The ordinary keys of a round, and what holds whatever is pressed.
import random
import ./keystrokes { any_input, escape, left, right, shift_tab, up }
import ./level { Level }
import ./player { Player, computer_pause }
import ./screens { prompt_on }

const readme: [u8] = embed "../README.md"

test "README.md's example runs as shown" {
  var player = Player.launched(7)
  expect readme.contains(player.press("1m{left}"))
  expect player.press("\r").contains("Sheet M slid left. Nobody to be seen.")
}

test "the hider picks a spot, and steps after the computer has moved" {
  var player = Player.new(1, :hard)
  expect player.press("2{left}").contains("Hide here?")
  expect player.press("\r").contains("thinking")
  answered = player.wait(1s)
  expect answered.contains("19 moves") and answered.contains("Keep still?")
  expect player.press(right).contains("Step right?")
  expect player.press(" ").contains("secret step")
  expect player.wait(1s).contains("18 moves")
}

test "the seeker aims and confirms, and the child steps after a pause" {
  var player = Player.seeking(1, :hard)
  expect player.screen().contains("20 moves until supper")
  expect player.press("2{right}").contains("Dad would go right")
  moved = player.press("\r")
  expect moved.contains("Dad went right") and moved.contains("19 moves")
  expect not moved.contains("secret step") and player.wait(1s).contains("secret step")
}

test "Esc takes an aim back, on either side" {
  var seeking = Player.seeking(1, :hard), hiding = Player.new(1, :hard)
  expect seeking.press(left).contains("Mum would go left")
  expect seeking.press("{escape}\r").contains("Mum is picked")
  expect seeking.screen().contains("20 moves")

  _ = hiding.press("2\r")
  _ = hiding.wait(1s)
  expect hiding.press(left).contains("Step left?") and hiding.press(escape).contains("Keep still?")
}

test "washing is picked by its letter in either case, or by Tab" {
  expect Player.seeking(1, :hard).press(each("b", "B", "\t\t\t", "c{shift_tab}")).contains("‹B›")
}

test "washing that can't go says why, and Enter then costs no move" {
  var player = Player.seeking(7, :medium)
  for (key, prompt) in [
    ("a", " Sheet A is picked. Aim with ← or →, or pick a searcher with 1 or 2."),
    (left, " Sheet A can't go left: it's up against the post."),
    (up, " Sheet A can't go up: washing only slides along its line."),
  ] {
    expect prompt_on(player.press(key)) == prompt
  }

  expect player.press("\r").contains("20 moves")
}

test "Mum can't walk into Dad" {
  var player = Player.seeking(7, :medium)
  for _ in 0..4 { _ = (player.press("{right}\r"), player.wait(computer_pause)) }
  blocked = player.press("{right}\r")
  expect prompt_on(blocked) == " Mum can't go right: the other searcher is there."
  expect blocked.contains("16 moves")
}

test "s turns the shading off and on" {
  var player = Player.seeking(1, :hard)
  expect player.screen().contains("░")
  expect not player.press("s").contains("░")
  expect player.press("s").contains("░")
}

test "the shading stays off in the replay and the next round, since s does nothing on the title" {
  var player = Player.hiding(5, :hard)
  _ = (player.press("s"), player.keep_still())
  for (keys, stage) in [("", "found you in 4 moves"), (" ", "Replay"), ("0s1", "You're seeking")] {
    screen = player.press(keys)
    expect screen.contains(stage) and not screen.contains("░")
  }

  expect player.press("s").contains("░")
}

test "a window that's too small says so, and takes no moves" {
  var player = Player.seeking(1, :hard)
  player.session.resize(each((79, 24), (80, 23)))
  expect player.press("{left}\r").contains("needs a window of 80 by 24")
  player.session.resize((100, 30))
  expect player.screen().contains("20 moves until supper")
}

test "while the window is too small, Mum and Dad wait, and a hider's keys do nothing" {
  var player = Player.hiding(7, :hard)
  player.session.resize((79, 24))
  _ = (player.screen(), player.wait(2s), player.press("t{right}"))
  player.session.resize((80, 24))
  expect player.screen().contains("thinking") and player.screen().contains("20 moves")

  moved = player.wait(computer_pause)
  expect moved.contains("Sheet M slid left.") and moved.contains("Tips left: 1")
  expect prompt_on(moved).starts_with(" Keep still?")
}

test "an Enter that's ignored doesn't change how a seed plays out" {
  screens = ["2\r", "2\r\r"].map(start => {
    var player = Player.new(7, :hard)
    _ = player.press(start)
    for _ in 0..3 {
      _ = player.wait(1s)
      _ = player.press("\r")
    }

    player.wait(1s)
  })

  expect screens[0] == screens[1]
}

test "whatever is typed, nothing panics or is cut off" {
  set_time_limit(120s)
  seed = each(0..4)
  var player = Player.new(u64(seed), each(Level.all)), rng = random.new(seed), replays = 0
  _ = player.press(if seed % 2 == 0 { "1" } else { "2" })
  for _ in 0..300 {
    _ = player.press(any_input(edit rng))
    screen = player.wait(if rng.below(2) == 0 { 1s } else { 100ms })
    expect screen.contains("q quit") and not screen.replace("thinking…", "").contains("…")
    if player.state.stage is :replay(_, _) { replays += 1 }
  }

  expect replays > 0
}

test "a key or a wait that doesn't move the round on leaves the luck as it was" {
  set_time_limit(120s)
  seed = each(0..4)
  var player = Player.new(u64(seed), each(Level.all)), rng = random.new(seed)
  _ = player.press(if seed % 2 == 0 { "1" } else { "2" })
  for _ in 0..300 {
    (looks, luck) = (player.looks(), player.state.rng.stand_in())
    keys = any_input(edit rng)
    _ = if rng.below(4) == 0 { player.wait(500ms) } else { player.press(keys) }
    if player.looks() == looks { expect player.state.rng.stand_in() == luck }
  }
}
