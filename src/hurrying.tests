// A player who doesn't wait for the computer: a hider who aims early, and a seeker who moves early.
import random
import ./board
import ./grid
import ./keystrokes { any_input, down, escape, left, right, strokes_of, up }
import ./level { Level }
import ./player { Player, computer_pause }
import ./round { Round }
import ./screens { Screen, aim_on, figures_on, is_a_tip, prompt_on }
import ./sight { Placing }
import ./sketches { at }
import ./yard

test "an arrow that's pressed while Mum and Dad are thinking is kept for the step" {
  var player = Player.hiding(7, :hard)
  expect player.type_early(right).contains(" Step right?")
  expect Screen.new(player.press("\r")).squares_with("You") == [at(6, 0)]
  expect player.state.stage is :hiding(game) and game.round.placing().child == at(6, 0)
}

test "an early Enter or Space takes no step, and leaves the aim and the luck alone" {
  var hasty = Player.hiding(7, :hard), plain = Player.hiding(7, :hard)
  _ = (hasty.type_early("{right}{each("\r", " ")}"), plain.type_early(right))
  expect hasty.screen().contains(" Step right?")
  expect hasty.state.stage is :hiding(game) and game.round.route.all(each => each.child == at(5, 0))
  expect hasty.screen() == plain.screen() and hasty.press("\r") == plain.press("\r")
}

test "an early aim can be taken back" {
  expect Player.hiding(7, :hard).type_early("{right}{each(escape, left)}").contains(" Keep still?")
}

test "an early aim is judged against the sightlines after their move" {
  var player = Player.hiding(3, :hard)
  _ = player.take_steps([""; 6])
  expect player.press(down).contains("thinking")
  expect player.state.stage is :hiding(game)
    and game.round.known.latest().sight.at(at(5, 1)) is :hidden

  judged = player.wait(computer_pause)
  expect judged.contains(" Step down? You can't: it's in plain sight.")
  expect player.press("\r") == judged
}

test "a child who has only aimed is found on its own square" {
  var player = Player.hiding(5, :hard)
  _ = player.take_steps([""; 3])
  expect player.press(down).contains("thinking")
  expect aim_on(player.screen()) == ([at(5, 1)], [at(5, 0)])
  expect player.wait(computer_pause).contains("found you in 4 moves")
  expect player.state.stage is :replay(ended, _)
    and ended.round.known.latest().sight.at(at(5, 1)) is :hidden

  expect aim_on(player.screen()) == ([at(5, 0)], [])
  for screen in player.replay_screens() { expect aim_on(screen) == ([at(5, 0)], []) }
}

test "whatever a hider types early, the round goes as if they had aimed on their own turn" {
  set_time_limit(120s)
  confirming = ["\r", " "]
  keyboard = [left, right, up, down, escape, "\r", " "]
  var refusals = 0, finds_while_aiming = 0
  for seed in 0..20 {
    var hasty = Player.hiding(u64(seed), :hard), patient = Player.hiding(u64(seed), :hard)
    var rng = random.new(seed)
    loop {
      // These are spread through the pause, which they neither cut short nor draw out.
      keys = List.filled_by(rng.below(5), _ => keyboard[rng.below(keyboard.size)])
      for key in keys { _ = (hasty.wait(100ms), hasty.press(key)) }
      thinking = hasty.wait(computer_pause - 100ms * keys.size - 1ms)
      expect thinking.contains("thinking")
      _ = (hasty.wait(1ms), patient.wait(computer_pause))
      if patient.screen().contains("The round is over") {
        if not aim_on(thinking).1.is_empty() { finds_while_aiming += 1 }
        break
      }

      due = patient.press(keys.filter(key => not confirming.has(key)).join(""))
      expect aim_on(thinking) == aim_on(due) and hasty.frame().runs() == patient.frame().runs()
      expect hasty.state.rng.stand_in() == patient.state.rng.stand_in()

      is_refused = due.contains("You can't")
      if is_refused { refusals += 1 }
      step = if is_refused { "\r{escape}\r" } else { "\r" }
      expect hasty.press(step) == patient.press(step)
    }

    // The last picture is the same, and so is each one in the replay.
    expect hasty.screen() == patient.screen()
    expect hasty.replay_screens() == patient.replay_screens()
  }

  expect refusals > 0 and finds_while_aiming > 0
}

test "a seeker is shown the feet that a step brings out, whether or not they wait for it" {
  var player = Player.seeking(156, :hard)
  expect player.press("{left}\r").contains("Nobody to be seen")

  // Going back would take Mum's eyes off that square.
  screen = if each(true, false) { player.wait(1s) } else { player.press("{right}\r") }
  expect Screen.new(screen).squares_with(board.feet_glyph) == [at(0, 2)]
  expect screen.contains("Feet! But whose?")
}

test "however fast a seeker plays, all that the searchers see is put on the screen" {
  set_time_limit(120s)
  var sightings = 0
  for seed in 0..20 {
    var player = Player.seeking(u64(seed), :hard), rng = random.new(seed), checked = 0
    for _ in 0..200 {
      before = figures_on(player.screen())
      keys = any_input(edit rng)
      after = figures_on(if rng.below(8) == 0 { player.wait(1s) } else { player.press(keys) })
      :seeking(game) = player.state.stage else break
      for look in game.round.known.looks[checked..] {
        dogs = grid.squares().filter(square => look.seen.dog == square)
        expect [before, after].has((look.seen.feet, dogs))
        sightings += look.seen.feet.size + dogs.size
      }

      checked = game.round.known.looks.size
    }
  }

  expect sightings > 100
}

const held_right = " Wait, something moved! Mum hasn't gone right yet. Enter makes the move."

test "a move that's held says so, until it's made" {
  var player = Player.seeking(7, :medium)
  held = player.press("{left}\r{right}\r")
  expect held.contains("19 moves") and prompt_on(held) == held_right
  for keys in ["s", "w", "??"] { expect prompt_on(player.press(keys)) == held_right }
  expect prompt_on(player.wait(10s)) == held_right

  made = player.press("\r")
  expect made.contains("Mum went right.") and made.contains("18 moves")
  expect prompt_on(made) == " Mum is picked. Aim with the arrows, or pick washing by its letter."
}

test "a tip that's refused leaves a move held, and aiming the same way again doesn't" {
  var player = Player.seeking(156, :hard)
  expect prompt_on(player.press("t1{left}\r{right}\r")) == held_right
  refused = player.press("t")
  expect refused.contains("No tips left.") and prompt_on(refused) == held_right

  aimed = player.press(right)
  expect prompt_on(aimed).starts_with(" Mum would go right")
  expect not aimed.contains("No tips left.") and aimed.contains("19 moves")
}

test "a move isn't called held if it wasn't hurried, is blocked, is aimed anew or was made" {
  var patient = Player.seeking(7, :medium)
  _ = (patient.press("{left}\r"), patient.wait(computer_pause))
  expect prompt_on(patient.press(right)).starts_with(" Mum would go right")
  expect patient.press("\r").contains("18 moves")

  blocked = Player.seeking(7, :medium).press("{left}\r{down}\r")
  expect prompt_on(blocked) == " Mum can't go down: the fence is in the way."

  aimed_anew = Player.seeking(7, :medium).press("{left}\r{right}\r{escape}{right}")
  expect prompt_on(aimed_anew).starts_with(" Mum would go right")

  made = Player.seeking(2, :medium).press("{left}\r{right}\r")
  expect made.contains("18 moves") and prompt_on(made).starts_with(" Mum is picked")
}

// Returns the prompt for holding the move that this one previews, or none if it previews none.
fn held_form_of(prompt: Str) -> Text? {
  (name, rest) = prompt.cut_text(" would go ")
  direction = (try rest).cut(',').0
  " Wait, something moved!{name} hasn't gone {direction} yet. Enter makes the move."
}

test "whatever a seeker types, Enter makes a legal move or else the prompt says that it's held" {
  set_time_limit(120s)
  (confirming, idle) = (["\r", " "], ["s", "w", "??", "t"])
  keyboard = confirming[..] + idle[..] + ["1", "2", "k", "\t", escape, left, right][..]
  var holds = Set<Text>(), pressed_while_held = Set<Text>()
  for seed in 0..24 {
    // The dog starts between the searchers, so that many a step changes what's seen.
    var player = Player.new(u64(seed), Level.all[seed % 3]), rng = random.new(seed)
    player.plant(Round.new(yard.deal(edit rng), Placing { child: at(0, 0), dog: at(4, 5) }))
    var before = player.screen(), held: Text? = none
    for _ in 0..8 {
      options = player.seekers_game().round.known.latest().yard.options()
      var move = copy options[rng.below(options.size)].0
      if rng.below(5) == 0 { move.direction = :down }
      if rng.below(5) == 0 { before = player.wait(computer_pause) }
      strays = rng.sample(keyboard, rng.below(3)).map(key => copy key)
      for key in strokes_of(move) + strays {
        moves = player.seekers_game().round.moves_made()
        screen = player.press(key)
        if held is not none { pressed_while_held.add(key) }
        if confirming.has(key) {
          is_made = player.seekers_game().round.moves_made() > moves
          expect is_made or held is none
          held = if is_made { none } else { held_form_of(prompt_on(before)) }
        } else if not idle.has(key) or screen.contains(is_a_tip) {
          held = none
        }

        if held is some(prompt) {
          expect prompt_on(screen) == prompt
          holds.add(prompt)
        } else {
          expect not screen.contains("Wait")
        }

        before = screen
      }
    }
  }

  expect keyboard.all(key => pressed_while_held.has(key))
  expect ["Mum", "Dad", "Sheet", "Towel"].all(name => holds.any(prompt => prompt.contains(name)))
}
