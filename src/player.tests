// A player at the program's screen, for the tests that press keys and read what's drawn.
import colors
import random { Rng }
import extra/term_ui as ui
import extra/tui
import ./app { App }
import ./keystrokes { keys_to_make, left, right }
import ./knowledge
import ./level { Level }
import ./palette { Palette }
import ./round { Round }
import ./seeker
import ./seeking { Seeking }
import ./sight { Placing }
import ./themes { Theme }
import ./view

// The tests have their own numbers for the pauses, so that a change to one is noticed.
pub const computer_pause = 700ms
pub const opening_time = 2500ms
pub const replay_pace = 400ms

// The program on a screen with no terminal.
pub data Player { state: App, session: ui.Session, support: colors.ColorSupport = :ansi256 }

// Returns a player who has pressed nothing yet.
pub fn Player.launched(seed: u64) -> Player {
  Player { state: App.new(seed), session: ui.Session.new((80, 24)) }
}

// Returns a player who has chosen this level, and is still on the title screen.
pub fn Player.new(seed: u64, level: Level) -> Player {
  var player = Player.launched(seed)
  _ = player.press(keys_to_choose(level))
  player
}

table keys_to_choose(level: Level) -> Str {
  :easy   => left
  :medium => ""
  :hard   => right
}

pub fn Player.seeking(seed: u64, level: Level) -> Player {
  var player = Player.new(seed, level)
  _ = player.press("1")
  player
}

// Returns a player who has hidden on the spot that's offered. Mum and Dad are thinking.
pub fn Player.hiding(seed: u64, level: Level) -> Player {
  var player = Player.new(seed, level)
  expect player.press("2\r").contains("thinking")
  player
}

// Makes the player the seeker in this round, on the level that they've chosen.
pub fn Player.plant(edit self, game: Round) {
  @state.stage = :seeking(Seeking.of(game, @state.level))
}

pub fn Player.frame(edit self) -> tui.Frame {
  @session.render((edit provider) => with ui.View = edit provider {
    view.show(edit @state, Palette.of(@support))
  })
}

// Returns the frame in the colors that the player's terminal is sent.
pub fn Player.shown(edit self) -> tui.Frame { themes.shown_with(@support, @frame()) }

pub fn Player.screen(edit self) -> Text { @frame().text() }

// Each of these returns the screen afterward.
pub fn Player.press(edit self, keys: Str) -> Text {
  @session.send_keys(keys)
  @screen()
}

pub fn Player.wait(edit self, time: Duration) -> Text {
  @session.advance(time)
  @screen()
}

// Has a hider wait for each move, and answer it with the next of these arrows, or keep still for
// "". Returns the screen after each move.
pub fn Player.take_steps(edit self, steps: [Str]) -> List<Text> {
  var screens = List<Text>()
  for step in steps {
    screens.push(@wait(computer_pause))
    _ = @press("{step}\r")
  }

  screens
}

// Has a hider type while Mum and Dad think of their first move. Returns the screen after that move.
pub fn Player.type_early(edit self, keys: Str) -> Text {
  expect @press(keys).contains("thinking") and @wait(computer_pause).contains("19 moves")
  @screen()
}

// Has a player who's choosing a spot hide there, and keep still to the end. Returns the screen
// after each of the computer's moves.
pub fn Player.keep_still(edit self) -> List<Text> {
  var screens = List<Text>()
  while @state.stage is not :replay(_, _) {
    _ = @press("\r")
    screens.push(@wait(computer_pause))
  }

  screens
}

// Has the player make Hard's move.
pub fn Player.play_well(edit self, edit rng: Rng) {
  move = seeker.choose_move(@seekers_game().round.known, :hard, edit rng)
  _ = @press(keys_to_make(move))
}

// Plays the round that has just been started to its end, with no thought. Returns whether the
// screen then says that the player won.
pub fn Player.play_idly(edit self) -> Bool {
  if @state.stage is :choosing(_) { _ = @keep_still() }
  while @state.stage is :seeking(_) { _ = @press("{left}\r\r{right}\r\r") }
  @screen().contains("You win!")
}

// Starts the replay of a round that has just ended, and returns each screen from there to its end.
pub fn Player.replay_screens(edit self) -> List<Text> {
  var screens: List<Text> = [@press(" {left}")]
  while @press(right) != screens[screens.size - 1] { screens.push(@screen()) }
  expect screens.size == @looks()
  screens
}

pub fn Player.seekers_game(self) -> Seeking {
  :seeking(game) = @state.stage else panic("the player is seeking")
  game
}

// Counts the looks in the round that's being played or replayed.
pub fn Player.looks(self) -> Int {
  match @state.stage {
    :title | :choosing(_) => 0
    :seeking(game) => game.round.known.looks.size
    :hiding(game) => game.round.known.looks.size
    :replay(ended, _) => ended.round.known.looks.size
  }
}

// Returns the real course of the round that's being replayed, and the luck that's left.
pub fn Player.outcome(self) -> (List<knowledge.Look>, List<Placing>, u64) {
  :replay(ended, _) = @state.stage else panic("the round is over")
  var luck = copy @state.rng
  (ended.round.known.looks, ended.round.route, luck.next())
}

// Returns the glyphs whose contrast is under 3 to 1, which is WCAG's least for a graphic. On the
// yard's ground it leaves out the washing, and in 256 colors the small marks too.
pub fn Player.faint_glyphs(edit self, theme: Theme) -> Set<Char> {
  frame = @shown()
  grounds = if frame.text().contains("only feet show") { themes.legends_grounds(frame) } else { [] }
  left_out = (if @support is :ansi16 { "█▌▐▚╵─" } else { "█▌▐▚╵─•_·!" }).char_list()
  var faint = Set<Char>()
  for row in themes.cells_of(frame) {
    for cell in row {
      if cell.glyph == ' ' { continue }
      if grounds.has(cell.style.background) and left_out.has(cell.glyph) { continue }
      if cell.contrast(theme) < 3.0 { faint.add(cell.glyph) }
    }
  }

  faint
}
