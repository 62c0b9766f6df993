// Chooses the screen to show, and handles the keys that lead from one screen to another or that
// several share.
import extra/term_ui as ui
import ./app { App }
import ./controls
import ./keyboard { is_letter_pressed }
import ./layout { show_page }
import ./pages { choosing_page, hiding_page, replay_page, seeking_page }
import ./palette { Palette }
import ./rules
import ./title

const min_columns = 80
const min_rows = 24

// This runs again after every key or timer, so it changes the state only inside a handler.
pub fn show(edit state: App, palette: Palette) {
  ui.with_size((columns, rows) => {
    if columns < min_columns or rows < min_rows {
      ui.text(
        "The yard needs a window of {min_columns} by {min_rows}. Enlarge it, or press q to quit."
      )
    } else {
      ui.row(() => {
        ui.spacer()
        ui.column(width: :fixed(min_columns), () => show_stage(edit state, palette))
        ui.spacer()
      })
    }
  })

  if is_letter_pressed('q') { ui.quit() }
}

fn show_stage(edit state: App, palette: Palette) {
  if state.shows_rules { return rules.show(edit state, palette) }
  match edit state.stage {
    :title => return title.show(edit state, palette)
    :seeking(game) => {
      show_page(seeking_page(game), state.level, state.shows_shading, palette)
      controls.handle_seeking(edit game, edit state.rng)
    }
    :choosing(start) => {
      show_page(choosing_page(start), state.level, state.shows_shading, palette)
      if controls.handle_choosing(edit start) is some(game) { state.stage = :hiding(game) }
    }
    :hiding(game) => {
      show_page(hiding_page(game), state.level, state.shows_shading, palette)
      controls.handle_hiding(edit game, edit state.rng)
    }
    :replay(ended, side) => {
      show_page(replay_page(ended, side), state.level, state.shows_shading, palette)
      controls.handle_replay(edit ended)
      if controls.pressed_rematch(side) is some(next_side) { state.start(next_side) }
      if ui.is_pressed(:char('0')) { state.stage = :title }
    }
  }

  state.replay_if_over()
  if is_letter_pressed('s') { state.shows_shading = not state.shows_shading }
  if ui.is_pressed(:char('?')) { state.shows_rules = true }
}
