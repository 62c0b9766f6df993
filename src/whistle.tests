// The whistle, as a player meets it on the screen.
import random
import ./board
import ./grid { Square }
import ./keystrokes { down, escape, keys_to_make, left, right }
import ./level { Level }
import ./pages { seeking_page }
import ./player { Player, computer_pause }
import ./screens { Reasoner, Screen, is_a_tip, woofs_on }
import ./sketches { at, looks_along }
import ./themes { Theme }

const barks = "You whistle, and the dog barks."
const right_there = "The dog is right there."
const had_it = "You've had your whistle."

test "a whistle marks the dog's square, costs nothing and is had only once" {
  var player = Player.seeking(7, :medium)
  expect player.screen().contains("w whistle: ready") and not player.screen().contains("woof")
  first = player.press(each("w", "W"))
  expect woofs_on(first) == [at(5, 3)] and first.contains(barks)
  expect first.contains("20 moves") and first.contains("Tips left: 3")
  expect first.contains("Mum is picked") and first.contains("w whistle: used up")

  again = player.press("w")
  expect again.contains(had_it) and not again.contains(barks) and woofs_on(again) == [at(5, 3)]
  expect woofs_on(player.press("s")) == [at(5, 3)] and woofs_on(player.wait(10s)) == [at(5, 3)]

  // Neither a blocked move nor a preview is a move that's made.
  for keys in ["{down}\r", "m{left}", escape, "??"] {
    expect woofs_on(player.press(keys)) == [at(5, 3)]
  }
}

test "a whistle leaves the preview alone, and the move takes the mark away" {
  var player = Player.seeking(7, :medium)
  aimed = player.press("m{left}w")
  expect woofs_on(aimed) == [at(5, 3)] and aimed.contains("Sheet M would go left")
  expect aimed.contains("┣▐█████‹M›█████▌─────")

  moved = player.press("\r")
  expect moved.contains("Sheet M slid left") and moved.contains("w whistle: used up")
  expect not moved.contains("woof") and not moved.contains(barks)
}

test "a whistle brings on the child's step, and the dog answers from where it has wandered to" {
  var player = Player.seeking(2, :medium)
  expect player.seekers_game().round.placing().dog == at(4, 2)
  screen = player.press("m{left}\rw")
  expect screen.contains("Towel M slid left") and screen.contains("secret step")
  expect woofs_on(screen) == [at(4, 1)] and screen.contains(barks) and screen.contains("19 moves")
  expect player.wait(10s) == screen and player.looks() == 3
}

test "if the step brings the dog into plain sight, the whistle is kept" {
  var player = Player.seeking(7, :medium)
  screen = player.press("m{left}\rw")
  expect screen.contains("secret step") and Screen.new(screen).squares_with("dog") == [at(5, 4)]
  expect screen.contains(right_there) and not screen.contains("woof")
  expect screen.contains("w whistle: ready") and player.press("w") == screen
  expect not player.press("m{right}\r").contains(right_there)
}

test "a whistle that's used up doesn't hurry the step, even if the dog is then in plain sight" {
  var player = Player.seeking(7, :medium)
  _ = (player.press("wm{left}\r"), player.wait(computer_pause - 1ms))
  expect player.press("w").contains(had_it) and player.looks() == 2
  expect Screen.new(player.wait(1ms)).squares_with("dog") == [at(5, 4)]
  expect player.press("w").contains(had_it) and not player.screen().contains(right_there)
}

test "each round has one whistle on every level, whether or not the last was used" {
  var player = Player.seeking(2, each(Level.all))
  _ = (player.press(each("w", "")), player.play_idly())
  expect player.press("r").contains("w whistle: ready") and not player.screen().contains("woof")
  expect player.press("w").contains(barks) and player.press("w").contains(had_it)
}

test "w does nothing on the title screen, to a hider, in a replay or on the rules" {
  var player = Player.launched(7)
  for (keys, stage) in [("", "play the hider"), ("2", "Hide here?"), ("\r", "thinking")] {
    screen = player.press(keys)
    expect screen.contains(stage) and not screen.contains("whistle")
    expect player.press("w") == screen
  }

  expect player.wait(computer_pause).contains("Keep still?")
  expect player.screen() == player.press("w")
  _ = player.keep_still()
  expect player.screen() == player.press("w")
  expect player.press("x?") == player.press("w") and player.press("?").contains("whistle: ready")
}

test "a tip that's paid for stays aimed through a whistle, and is still free" {
  var player = Player.seeking(7, :medium)
  screen = player.press("tw")
  expect screen.contains(barks) and screen.contains("Sheet M would go left")
  expect screen.contains(is_a_tip) and screen.contains("Tips left: 2")
  expect player.press("{escape}t").contains(is_a_tip) and player.screen().contains("Tips left: 2")
}

test "the replay tells of a whistle at its moment, and has the same steps as without it" {
  (before, moment) = each(("", 0), ("m{left}\r", 2))
  var whistling = Player.seeking(2, :medium), silent = Player.seeking(2, :medium)
  live = whistling.press("{before}w")
  _ = (silent.press(before), silent.wait(computer_pause))
  _ = (whistling.press("1"), whistling.play_idly(), silent.press("1"), silent.play_idly())

  (told, untold) = (whistling.replay_screens(), silent.replay_screens())
  expect told.size == untold.size and told.size == silent.looks()
  for step, screen in told {
    for figure in ["Kid", "dog"] {
      expect Screen.new(screen).squares_with(figure)
        == Screen.new(untold[step]).squares_with(figure)
    }

    expect screen.contains(barks) == (step == moment) and not untold[step].contains("whistle")
  }

  expect Screen.new(told[moment]).squares_with("dog") == woofs_on(live)
  expect whistling.press("w") == told[told.size - 1]
  expect whistling.press("r") == silent.press("r") and silent.screen().contains("whistle: ready")
}

test "the replay doesn't tell of a whistle that wasn't needed" {
  var player = Player.seeking(7, :medium)
  expect player.press("m{left}\rw").contains(right_there)
  _ = (player.press("1"), player.play_idly())
  expect player.replay_screens().all(screen => {
    not screen.contains("whistle") and not screen.contains(right_there)
  })
}

test "after a whistle, the shading is just what could be worked out, in the round and its replay" {
  set_time_limit(120s)
  var narrowings = 0
  for seed in 0..8 {
    var player = Player.seeking(u64(seed), :easy), rng = random.new(seed), reasoner = Reasoner.new()
    var shadings = List<List<Square>>()
    while player.state.stage is :seeking(_) {
      is_step_due = player.seekers_game().round.phase() is :hider_to_step
      unheard = Screen.new(player.screen())

      // A bark says the most when there are feet to be seen.
      if not is_step_due and unheard.squares_with(board.feet_glyph).size == 1 {
        _ = player.press("w")
      }

      screen = Screen.new(player.screen())
      reasoner.study(screen)
      expect screen.squares_with("░") == reasoner.possible_squares()
      expect screen.squares_with("░").has(player.seekers_game().round.placing().child)
      if screen.squares_with("░") != unheard.squares_with("░") { narrowings += 1 }
      shadings.push(screen.squares_with("░"))

      if is_step_due {
        _ = player.wait(computer_pause)
        reasoner.allow_a_step()
      } else {
        player.play_well(edit rng)
      }
    }

    replayed = player.replay_screens().map(text => Screen.new(text).squares_with("░"))
    expect replayed[..replayed.size - 1] == shadings
  }

  expect narrowings > 0
}

test "a tip that's waiting for the step is given after the bark, just as if it was asked for then" {
  set_time_limit(120s)
  var changed_tips = 0
  for seed in 0..8 {
    var player = Player.seeking(u64(seed), :easy), rng = random.new(seed)
    player.play_well(edit rng)
    while player.state.stage is :seeking(game) {
      var early = copy game, late = copy game
      var early_luck = copy player.state.rng, late_luck = copy player.state.rng
      early.ask_for_tip()
      early.whistle(edit early_luck)
      late.whistle(edit late_luck)
      late.ask_for_tip()
      expect seeking_page(early) == seeking_page(late) and early.tips.request == :given

      _ = (player.wait(computer_pause), player.press("t"))
      if player.seekers_game().picture().yard != early.picture().yard { changed_tips += 1 }
      player.play_well(edit rng)
    }
  }

  expect changed_tips > 0
}

test "with the same moves, the child and the dog take the same steps, whenever w is pressed" {
  set_time_limit(120s)
  var rounds_with_a_bark = 0
  level = each(Level.all)
  for seed in 0..3 {
    var whistling = Player.seeking(u64(seed), level), silent = Player.seeking(u64(seed), level)
    var rng = random.new(seed), barks_heard = 0
    while silent.state.stage is :seeking(game) {
      options = game.round.known.latest().yard.options()
      move = options[rng.below(options.size)].0
      for keys in ["", keys_to_make(move)] {
        _ = (whistling.press(keys), silent.press(keys))
        if rng.below(6) == 0 and whistling.press("w").contains(barks) { barks_heard += 1 }
      }

      _ = (whistling.wait(computer_pause), silent.wait(computer_pause))
    }

    ((looks, route, luck), (_, silent_route, silent_luck)) = (whistling.outcome(), silent.outcome())
    expect route == silent_route and luck == silent_luck
    expect looks.count(look => look.bark is not none) == barks_heard and barks_heard <= 1
    for step, look in looks { expect look.bark is none or look.bark == route[step].dog }
    rounds_with_a_bark += barks_heard
  }

  expect rounds_with_a_bark > 0
}

test "a bark gives away nothing of the unseen child, even on the dog's square" {
  dog = [at(4, 3), at(4, 4)]
  frames = [dog, [at(9, 5); 2]].map(child => {
    var player = Player.new(1, :hard)
    player.plant(looks_along(child, dog)[2])
    expect woofs_on(player.press("wt")) == [at(4, 4)]
    player.frame().runs()
  })

  expect frames[0] == frames[1]
}

test "each answer to w fits beside the longest news, and isn't faint" {
  theme = each(Theme.all)
  (dog, keys, news, answer) = each(
    (at(9, 5), "w", "Ready or not, here we come! Nobody to be seen.", barks),
    (at(9, 5), "ww", "Ready or not, here we come! Nobody to be seen.", had_it),
    (at(0, 0), "w", "Ready or not, here we come! Only the dog to be seen.", right_there),
  )

  var player = Player.new(1, :hard)
  player.support = each(:ansi256, :ansi16)
  player.plant(looks_along([at(4, 4)], [dog])[0])
  screen = player.press(keys)
  expect screen.contains(news) and screen.contains(answer) and not screen.contains("…")
  expect player.faint_glyphs(theme).keys() == []
}
