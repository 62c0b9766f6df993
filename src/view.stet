// What the screen shows, and what each key does.
import random { Rng }
import extra/term_ui as ui
import extra/tui { Style }
import ./app { App, Side }
import ./board { Picture }
import ./choosing { Choosing }
import ./hiding { Hiding }
import ./keyboard { is_confirm_pressed, is_letter_pressed, pressed_arrow, show_keys }
import ./level { Level }
import ./palette { Palette }
import ./replay { Replay }
import ./round { Whistle }
import ./rules
import ./seeking { Seeking }
import ./sidebar
import ./story
import ./tips { Tips }
import ./title

// The computer waits this long, so that the player sees each half of a turn.
const computer_pause = 700ms

// How long the last moment of a round is shown before its replay, and then each look in it.
const opening_time = 2500ms
const replay_pace = 400ms

const min_columns = 80
const min_rows = 24

// What's on the screen during a round.
data Page {
  heading: Text,
  is_whistle_used_up: Bool? = none,
  tips: Tips? = none,
  picture: Picture,
  moves_made: Int,
  news: List<Text>,
  whistle_news: Whistle? = none,
  prompt: Text,
  keys: List<(Text, Text)>,
}

// This runs again after every key or timer, so it changes the state only inside a handler.
pub fn show(edit state: App, palette: Palette) {
  ui.with_size((columns, rows) => {
    if columns < min_columns or rows < min_rows {
      ui.text(
        "The yard needs a window of {min_columns} by {min_rows}. Enlarge it, or press q to quit."
      )
    } else {
      ui.row(() => {
        ui.spacer()
        ui.column(width: :fixed(min_columns), () => show_stage(edit state, palette))
        ui.spacer()
      })
    }
  })

  if is_letter_pressed('q') { ui.quit() }
}

fn show_stage(edit state: App, palette: Palette) {
  if state.shows_rules { return rules.show(edit state, palette) }
  match edit state.stage {
    :title => return title.show(edit state, palette)
    :seeking(game) => {
      show_page(seeking_page(game), state.level, state.shows_shading, palette)
      handle_seeking(edit game, edit state.rng)
    }
    :choosing(start) => {
      show_page(choosing_page(start), state.level, state.shows_shading, palette)
      if pressed_arrow() is some(direction) { start.aim_at(direction) }
      if is_letter_pressed('t') { start.ask_for_tip() }
      if is_confirm_pressed() and start.confirm() is some(game) { state.stage = :hiding(game) }
    }
    :hiding(game) => {
      show_page(hiding_page(game), state.level, state.shows_shading, palette)
      handle_hiding(edit game, edit state.rng)
    }
    :replay(ended, side) => {
      show_page(replay_page(ended, side), state.level, state.shows_shading, palette)
      handle_replay(edit ended)
      if pressed_rematch(side) is some(next_side) { state.start(next_side) }
      if ui.is_pressed(:char('0')) { state.stage = :title }
    }
  }

  state.replay_if_over()
  if is_letter_pressed('s') { state.shows_shading = not state.shows_shading }
  if ui.is_pressed(:char('?')) { state.shows_rules = true }
}

fn show_page(take page: Page, level: Level, shows_shading: Bool, palette: Palette) {
  if not shows_shading { page.picture.shaded = Set() }

  ui.row(() => {
    ui.label(" Feet Beneath the Sheets", style: Style { bold: true })
    ui.spacer()
    ui.label(" Level: {level.title}", width: :fixed(sidebar.width))
  })

  ui.row(gap: 1, () => {
    ui.canvas(:fixed(board.width), :fixed(board.height), (edit frame) => {
      board.draw(edit frame, palette, page.picture)
    })

    sidebar.show(
      palette, page.heading, page.is_whistle_used_up, page.tips, page.moves_made, page.picture,
    )
  })

  show_news(palette, page.news, page.whistle_news)
  ui.label(" {page.prompt}", style: Style { bold: true })
  show_keys(palette, page.keys + [("s", "shading"), ("?", "rules"), ("q", "quit")])
}

// A turn's news can take both rows, so the whistle goes beside the first, which is the shorter.
fn show_news(palette: Palette, news: [Text], whistle_news: Whistle?) {
  ui.column(height: :fixed(2), () => {
    for index, line in news {
      ui.row(() => {
        ui.label(" {line}")
        if index == 0 and whistle_news is some(whistle) {
          ui.spacer()
          ui.label(" {story.tell_whistle(whistle)} ", style: palette.notice)
        }
      })
    }
  })
}

pub fn seeking_page(game: Seeking) -> Page {
  claim identical(result.picture, game.picture())

  Page {
    heading: "You're seeking",
    is_whistle_used_up: game.round.has_whistled(),
    tips: game.tips,
    picture: game.picture(),
    moves_made: game.round.moves_made(),
    news: story.tell_turn(game.round.known.looks),
    whistle_news: game.whistle_news,
    prompt: game.prompt(),
    keys: [("1 2 a-o Tab", "pick"), ("arrows", "aim"), ("Enter", "move"), ("t", "tip")],
  }
}

// The seeker's page depends only on what's been seen, on what the player has picked and aimed, on
// whether that move is held, and on what they've been told of their tips and their whistle.
pub proof fn the_seekers_page_gives_nothing_away(a: Seeking, b: Seeking) {
  require identical(a.round.known, b.round.known), a.plan == b.plan
  require a.tips == b.tips, a.whistle_news == b.whistle_news

  claim if seeking_page(a) returns one and seeking_page(b) returns other { identical(one, other) }
}

fn handle_seeking(edit game: Seeking, edit rng: Rng) {
  for mover in game.movers() {
    if is_letter_pressed(board.label(mover).lower_ascii()) { game.select(mover) }
  }

  if is_letter_pressed('t') { game.ask_for_tip() }
  if is_letter_pressed('w') { game.whistle(edit rng) }
  if ui.is_pressed(:tab) { game.select_next(1) }
  if ui.is_pressed(:tab, mods: :shift) { game.select_next(-1) }
  if pressed_arrow() is some(direction) { game.aim_at(direction) }
  if ui.is_pressed(:escape) { game.cancel() }
  if is_confirm_pressed() { game.confirm(edit rng) }
  if game.round.phase() is :hider_to_step and has_paused(game.round.moves_made()) {
    game.play_computer(edit rng)
  }
}

fn choosing_page(start: Choosing) -> Page {
  claim identical(result.picture, start.picture())

  Page {
    heading: "You're hiding",
    tips: start.tips,
    picture: start.picture(),
    moves_made: 0,
    news: [
      "Mum and Dad are counting, with their eyes shut.",
      "Go anywhere that's out of plain sight.",
    ],
    prompt: start.prompt(),
    keys: [("arrows", "look for a spot"), ("Enter", "hide there"), ("t", "tip")],
  }
}

fn hiding_page(game: Hiding) -> Page {
  claim identical(result.picture, game.picture())

  Page {
    heading: "You're hiding",
    tips: game.tips,
    picture: game.picture(),
    moves_made: game.round.moves_made(),
    news: story.tell_turn(game.round.known.looks),
    prompt: game.prompt(),
    keys: [("arrows", "aim"), ("Enter", "step, or keep still"), ("t", "tip")],
  }
}

fn handle_hiding(edit game: Hiding, edit rng: Rng) {
  if is_letter_pressed('t') { game.ask_for_tip() }
  if pressed_arrow() is some(direction) { game.aim_at(direction) }
  if ui.is_pressed(:escape) { game.cancel() }
  if is_confirm_pressed() { game.confirm(edit rng) }
  if game.round.phase() is :seeker_to_move and has_paused(game.round.moves_made()) {
    game.play_computer(edit rng)
  }
}

fn replay_page(ended: Replay, side: Side) -> Page {
  claim identical(result.picture, Picture { ..ended.picture(), is_players_child: side is :hider })

  is_found = ended.round.phase() is :found
  moves = ended.round.moves_made().with_noun("move", "moves")
  arrows: List<(Text, Text)> = if ended.motion is :opening { [] } else { [("← →", "step")] }
  Page {
    heading: if ended.motion is :opening { "The round is over" } else { "Replay" },
    picture: Picture { ..ended.picture(), is_players_child: side is :hider },
    moves_made: ended.moves_made(),
    news: story.tell_turn(ended.looks_so_far()),
    whistle_news: if ended.has_bark() { :answered } else { none },
    prompt: match (side, is_found) {
      (:seeker, true) => "You win! You found the kid in {moves}."
      (:seeker, false) => "Supper time, and the kid is still hidden. You lose."
      (:hider, true) => "Mum and Dad found you in {moves}. You lose."
      (:hider, false) => "Supper time, and they never found you. You win!"
    },
    keys: arrows + [
      ("Space", if ended.motion is :playing { "pause" } else { "play" }),
      ("r", "rematch"),
      ("x", "swap"),
      ("0", "title"),
    ],
  }
}

fn handle_replay(edit ended: Replay) {
  if ui.is_pressed(:left) { ended.back() }
  if ui.is_pressed(:right) { ended.forward() }
  if ui.is_pressed(:char(' ')) { ended.play_or_pause() }
  if ended.motion is :opening and ui.after("opening", opening_time) { ended.play() }
  if ended.motion is :playing and ui.every("replay", replay_pace) { ended.play() }
}

// Returns the side to play next. These keys do nothing during a round, so that a player who types
// ahead doesn't skip the replay.
fn pressed_rematch(side: Side) -> Side? {
  if is_letter_pressed('r') { side } else if is_letter_pressed('x') { side.other() } else { none }
}

fn has_paused(moves_made: Int) -> Bool { ui.after("pause {moves_made}", computer_pause) }
