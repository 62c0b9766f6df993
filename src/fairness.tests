// That the screen shows each side all that it should know, and a seeker nothing more.
import random
import extra/tui { Run }
import ./board
import ./grid { Direction }
import ./keystrokes { arrow_for, down, escape, left, right, up }
import ./player { Player, computer_pause }
import ./round { Round }
import ./screens { Reasoner, Screen }
import ./sight { Placing }
import ./sketches { at, looks_along }
import ./yard

test "the seeker's whole screen is the same wherever the unseen child and dog are" {
  var rng = random.new(each(0..3))
  scene = yard.deal(edit rng)

  // The top row is further from the searchers than they can see, even after one move.
  histories = [(at(0, 0), at(9, 0)), (at(7, 0), at(2, 0))].map(((child, dog)) => {
    var player = Player.new(1, :hard)
    player.plant(Round.new(scene, Placing { child, dog }))
    var frames = List<List<List<Run>>>()
    for keys in ["", "a{right}", "s", "s", "2{up}", left, "\r"] {
      player.session.send_keys(keys)
      frames.push(player.frame().runs())
    }

    frames
  })

  expect histories[0] == histories[1]
}

// Returns the frames that a seeker sees as they pick, aim and wait for the step.
fn frames_at(game: Round) -> List<List<List<Run>>> {
  var player = Player.new(1, :hard), frames = List<List<List<Run>>>()
  player.plant(game)
  for keys in ["", left, down, "a", right, "h{left}", "h{right}", "s", "?", "?"] {
    player.session.send_keys(keys)
    frames.push(player.frame().runs())
  }

  // The pause before the step is as long as ever.
  _ = player.wait(computer_pause - 1ms)
  frames.push(player.frame().runs())
  if game.phase() is :hider_to_step { expect player.wait(1ms).contains("secret step") }
  frames
}

test "the seeker's whole screen is the same whoever the feet belong to" {
  first = [at(4, 2), at(4, 1), at(5, 1), at(5, 2)]
  (second, feet) = each(
    ([at(7, 3), at(7, 2), at(7, 1), at(7, 1)], [0, 0, 1, 1, 2, 2, 1]),
    ([at(5, 3), at(5, 2), at(5, 1), at(6, 1)], [0, 0, 1, 1, 1, 1, 1]),
  )

  (real, swapped) = (looks_along(first, second), looks_along(second, first))
  for look, game in real {
    expect game.known.latest().seen.feet.size == feet[look]
    expect frames_at(game) == frames_at(swapped[look])
  }
}

test "the seeker's whole screen is the same whether the unseen child steps or keeps still" {
  dog = [at(0, 2), at(0, 1), at(0, 0), at(1, 0)]
  steps = looks_along([at(4, 2), at(4, 3), at(5, 3), at(5, 2)], dog)
  keeps_still = looks_along([at(9, 5); 4], dog)
  for look, game in steps { expect frames_at(game) == frames_at(keeps_still[look]) }
}

test "through whole rounds, the shading is just what a seeker could work out from the screen" {
  set_time_limit(120s)
  var feet_seen = Set<Int>(), dogs_seen = 0
  var players = List.filled_by(9, seed => Player.seeking(u64(seed), :hard))

  // Two lots of feet are rare, so one round starts with them.
  players[8].plant(looks_along([at(4, 1)], [at(8, 1)])[0])
  for seed, edit player in players {
    var rng = random.new(seed), reasoner = Reasoner.new()
    for _ in 0..2 * round.turns {
      screen = Screen.new(player.screen())
      :seeking(game) = player.state.stage else break
      reasoner.study(screen)
      expect screen.squares_with("░") == reasoner.possible_squares()
      expect screen.squares_with("░").has(game.round.placing().child)
      feet_seen.add(screen.squares_with(board.feet_glyph).size)
      dogs_seen += screen.squares_with("dog").size

      if game.round.phase() is :hider_to_step {
        _ = player.wait(computer_pause)
        reasoner.allow_a_step()
      } else {
        player.play_well(edit rng)
      }
    }

    expect player.state.stage is :replay(_, _)
  }

  expect feet_seen == Set.of([0, 1, 2]) and dogs_seen > 0
}

test "the hider's board shows where things really are, what's at risk and what the seeker knows" {
  var player = Player.hiding(u64(each(0..3)), :hard), marks_seen = 0
  for turn in 0..round.turns {
    screen = Screen.new(player.wait(1s))
    :hiding(game) = player.state.stage else break
    Placing { child, dog } = game.round.placing()
    expect screen.squares_with("You") == [child] and screen.squares_with("dog") == [dog]
    expect Set.of(screen.squares_with("░")) == game.round.known.shading()
    expect Set.of(screen.squares_with("!")) == game.picture().risky
    marks_seen += screen.squares_with("!").size

    // A refused step stays aimed, so the child takes it back and keeps still.
    answer = player.press("{arrow_for(Direction.all[turn % 4])}\r")
    if answer.contains("You can't: it's in plain sight.") { _ = player.press("{escape}\r") }
  }

  expect marks_seen > 0
}
