// Tips, as a player asks for them on the screen.
import ./grid { Direction }
import ./keystrokes { arrow_for, down, escape, left, right, up }
import ./player { Player, computer_pause }
import ./screens { aim_on, is_a_tip }
import ./sketches { at, looks_along }

test "on Medium a seeker has three tips, and asking again in a turn is free" {
  var player = Player.seeking(7, :medium)
  expect player.screen().contains("Tips left: 3") and player.screen().contains("t tip")
  for turn in 0..3 {
    tip = player.press("t")
    expect tip.contains(is_a_tip) and tip.contains("and light the yard like this")
    expect tip.contains("Tips left: {2 - turn}") and tip.contains("{20 - turn} moves")
    expect player.wait(10s) == tip and player.press("T") == tip
    expect not player.press(escape).contains(is_a_tip) and player.press("t") == tip

    game = player.seekers_game()
    moved = player.press("\r")
    expect moved.contains("{19 - turn} moves") and not moved.contains(is_a_tip)
    expect player.seekers_game().round.known.latest().yard == game.picture().yard
    _ = player.wait(computer_pause)
  }

  expect not player.press("2{left}").contains("No tips left.")
  expect player.press("t").contains("No tips left.")
    and player.screen().contains("Dad would go left")
  expect not player.press("1").contains("No tips left.")

  _ = player.play_idly()
  expect player.screen() == player.press("t") and not player.screen().contains("Tips left")
  expect player.press("r").contains("Tips left: 3")
}

test "a seeker's tip is the same on each level and with no shading, and needn't be followed" {
  (level, after_one) = each((Level.easy, "unlimited"), (Level.medium, "2"), (Level.hard, "0"))
  var player = Player.seeking(7, level)
  tip = player.press("{each("", "s", "2{left}", "m{right}", "m{left}")}t")
  expect tip.contains("Tips left: {after_one}") and tip.contains("Sheet M would go left")
  expect not player.press("2{right}").contains(is_a_tip)
  expect player.press("\r").contains("Dad went right")
}

test "a tip that's asked for before the child's step is given after it" {
  var early = Player.seeking(7, :medium), late = Player.seeking(7, :medium)
  _ = (early.press("{left}\r"), late.press("{left}\r"), early.wait(computer_pause - 1ms))

  // None of these keys picks, aims or moves.
  waiting = early.press("t{each("", "t", "\r", "ss")}")
  expect waiting.contains("A tip is on its way.") and waiting.contains("Tips left: 3")
  expect waiting.contains("Mum is picked") and not waiting.contains("secret step")
  _ = late.wait(computer_pause)
  expect early.wait(1ms) == late.press("t") and early.screen().contains("Tips left: 2")
}

test "a seeker's request lapses at no cost if they pick, aim, move or press Esc first" {
  // On seed 156 the step brings out feet, so the move is held for a second Enter.
  seed = each(u64(7), u64(156))
  (before, after) =
    each(("", "2"), ("", "\t"), ("", right), ("", escape), (right, "\r"), (down, "\r"))
  var asking = Player.seeking(seed, :hard), silent = Player.seeking(seed, :hard)
  expect asking.press("{left}\r{before}t{after}") == silent.press("{left}\r{before}{after}")
  expect asking.wait(1s) == silent.wait(1s) and asking.screen().contains("Tips left: 1")
}

test "with no tips left, a seeker who asks before the step is told so, and keeps their aim" {
  var player = Player.seeking(7, :hard)
  expect player.press("t\r2{left}t").contains("No tips left.")
  stepped = player.wait(computer_pause)
  expect stepped.contains("No tips left.") and stepped.contains("Dad would go left")
}

test "a seeker's tip is the same wherever the unseen child is, and whatever luck is left" {
  dog = [at(0, 2), at(0, 1), at(0, 0), at(1, 0)]
  steps = looks_along([at(4, 2), at(4, 3), at(5, 3), at(5, 2)], dog)
  keeps_still = looks_along([at(9, 5); 4], dog)
  for look in 0..steps.size {
    frames = [(steps[look], u64(1)), (keeps_still[look], u64(2))].map(((game, seed)) => {
      var player = Player.new(seed, :hard)
      player.plant(game)
      _ = player.press("t")
      player.frame().runs()
    })

    expect frames[0] == frames[1]
  }
}

test "a tip goes to a spot without hiding there, and choosing is a turn of its own" {
  var player = Player.new(7, :medium)
  offered = player.press("2")
  expect offered.contains("Tips left: 3") and offered.contains("t tip")
  tip = player.press("t")
  expect tip.contains(is_a_tip) and tip.contains("Tips left: 2")
  expect tip.contains("Hide here? You're out of sight, and no one move can find you.")
  expect aim_on(tip) != aim_on(offered)
  expect not player.press(down).contains(is_a_tip) and player.press("t") == tip

  hidden = player.press("\r")
  expect aim_on(hidden) == aim_on(tip) and not hidden.contains(is_a_tip)
  expect hidden.contains("t tip") and player.wait(computer_pause).contains("Tips left: 2")
  expect player.press("t").contains("Tips left: 1") and player.press("t").contains("Tips left: 1")
  _ = (player.press("\r"), player.wait(computer_pause))
  expect player.press("t").contains("Tips left: 0")
}

test "with no tips left, a hider is told so, and keeps their aim" {
  var player = Player.new(7, :hard)
  expect player.press("2t\r{right}t").contains("No tips left.")
  for screen in [player.wait(computer_pause), player.press("t")] {
    expect screen.contains("No tips left.") and screen.contains(" Step right?")
  }
}

test "a tip that's asked for while Mum and Dad are thinking is aimed after their move" {
  var early = Player.hiding(7, :hard), late = Player.hiding(7, :hard)
  _ = (early.type_early(each("t", "tt", "t\r", "{left}t")), late.type_early(""))
  expect early.screen().contains(is_a_tip) and early.screen().contains("Tips left: 0")
  expect early.screen() == late.press("t") and early.looks() == 2
  expect early.state.stage is :hiding(game) and game.round.placing().child == at(5, 0)
}

test "a hider's request lapses at no cost if they aim or press Esc first" {
  (key, prompt) = each((right, "\n Step right?"), (escape, "\n Keep still?"))
  var player = Player.hiding(7, :hard)
  expect player.type_early("t{key}").contains(prompt) and player.screen().contains("Tips left: 1")
  expect player.screen() == Player.hiding(7, :hard).type_early(key)
}

test "a hider's request lapses if their move ends the round" {
  var asking = Player.hiding(5, :hard), silent = Player.hiding(5, :hard)
  _ = (asking.take_steps([""; 3]), silent.take_steps([""; 3]))
  expect asking.press("t").contains("thinking") and silent.screen().contains("thinking")
  expect asking.screen().contains("A tip is on its way.")
  expect asking.wait(computer_pause) == silent.wait(computer_pause)
  expect asking.screen().contains("found you in 4 moves") and asking.press("r") == silent.press("r")
}

test "on Hard, seed 7 goes the same for a hider who takes a tip and then keeps still" {
  var asking = Player.hiding(7, :hard), silent = Player.hiding(7, :hard)
  _ = (asking.type_early(""), silent.type_early(""))
  expect asking.press("t").contains(is_a_tip) and asking.press(escape).contains("Keep still?")
  _ = (asking.keep_still(), silent.keep_still())
  expect asking.screen().contains("Mum and Dad found you in 13 moves. You lose.")
  expect asking.outcome() == silent.outcome()
  expect asking.press("0").contains("Hiding: won 0 of 1")
}

test "the same moves give the same round, whenever tips are asked for" {
  set_time_limit(120s)
  (level, side, seed) = (each(Level.all), each("1", "2"), each(0..2))
  var asking = Player.new(u64(seed), level), silent = Player.new(u64(seed), level)
  var rng = random.new(seed)
  _ = (asking.press(side), silent.press(side))
  if side == "2" {
    corner = "{left.repeat(9)}{up.repeat(5)}\r"
    _ = (asking.press("t{corner}"), silent.press(corner))
  }

  while silent.state.stage is not :replay(_, _) {
    if rng.below(4) == 0 { _ = asking.press("t") }
    if rng.below(2) == 0 {
      _ = (asking.wait(computer_pause), silent.wait(computer_pause))
    } else {
      // These put the pick and the aim back to what they'd be with no tip.
      keys = "{escape}1{arrow_for(Direction.all[rng.below(4)])}\r"
      _ = (asking.press(keys), silent.press(keys))
    }
  }

  expect asking.outcome() == silent.outcome()
}
