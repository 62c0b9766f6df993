// What the keys do in each stage of a round, and what happens by itself after a pause.
import random { Rng }
import extra/term_ui as ui
import ./app { Side }
import ./board
import ./choosing { Choosing }
import ./hiding { Hiding }
import ./keyboard { is_confirm_pressed, is_letter_pressed, pressed_arrow }
import ./replay { Replay }
import ./seeking { Seeking }

// The computer waits this long, so that the player sees each half of a turn.
const computer_pause = 700ms

// How long the last moment of a round is shown before its replay, and then each look in it.
const opening_time = 2500ms
const replay_pace = 400ms

pub fn handle_seeking(edit game: Seeking, edit rng: Rng) {
  for mover in game.movers() {
    if is_letter_pressed(board.label(mover).lower_ascii()) { game.select(mover) }
  }

  if is_letter_pressed('t') { game.ask_for_tip() }
  if is_letter_pressed('w') { game.whistle(edit rng) }
  if ui.is_pressed(:tab) { game.select_next(1) }
  if ui.is_pressed(:tab, mods: :shift) { game.select_next(-1) }
  if pressed_arrow() is some(direction) { game.aim_at(direction) }
  if ui.is_pressed(:escape) { game.cancel() }
  if is_confirm_pressed() { game.confirm(edit rng) }
  if game.round.phase() is :hider_to_step and has_paused(game.round.moves_made()) {
    game.play_computer(edit rng)
  }
}

// Returns the round, once the player has hidden.
pub fn handle_choosing(edit start: Choosing) -> Hiding? {
  if pressed_arrow() is some(direction) { start.aim_at(direction) }
  if is_letter_pressed('t') { start.ask_for_tip() }
  if is_confirm_pressed() { start.confirm() } else { none }
}

pub fn handle_hiding(edit game: Hiding, edit rng: Rng) {
  if is_letter_pressed('t') { game.ask_for_tip() }
  if pressed_arrow() is some(direction) { game.aim_at(direction) }
  if ui.is_pressed(:escape) { game.cancel() }
  if is_confirm_pressed() { game.confirm(edit rng) }
  if game.round.phase() is :seeker_to_move and has_paused(game.round.moves_made()) {
    game.play_computer(edit rng)
  }
}

pub fn handle_replay(edit ended: Replay) {
  if ui.is_pressed(:left) { ended.back() }
  if ui.is_pressed(:right) { ended.forward() }
  if ui.is_pressed(:char(' ')) { ended.play_or_pause() }
  if ended.motion is :opening and ui.after("opening", opening_time) { ended.play() }
  if ended.motion is :playing and ui.every("replay", replay_pace) { ended.play() }
}

// Returns the side to play next. These keys do nothing during a round, so that a player who types
// ahead doesn't skip the replay.
pub fn pressed_rematch(side: Side) -> Side? {
  if is_letter_pressed('r') { side } else if is_letter_pressed('x') { side.other() } else { none }
}

fn has_paused(moves_made: Int) -> Bool { ui.after("pause {moves_made}", computer_pause) }
