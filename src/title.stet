// The title screen, where the player chooses a level and a side.
import extra/term_ui as ui
import extra/tui { Run, Style }
import ./app { App, Side }
import ./banner
import ./keyboard { show_keys }
import ./level { Level }
import ./palette { Palette }
import ./rules

pub fn show(edit state: App, palette: Palette) {
  banner.show(palette)
  rules.show_basics(gap: 1)
  ui.column(padding: (4, 1), () => {
    show_levels(state.level)
    show_tally(state)
  })

  ui.row(padding: (3, 0), () => show_keys(palette, [
    ("← →", "level"),
    ("1", "play the seeker"),
    ("2", "play the hider"),
    ("q", "quit"),
  ]))
  if ui.is_pressed(:left) { state.level = state.level.easier() }
  if ui.is_pressed(:right) { state.level = state.level.harder() }
  if ui.is_pressed(:char('1')) { state.start(:seeker) }
  if ui.is_pressed(:char('2')) { state.start(:hider) }
}

// The chosen level has the same marks as picked washing, so it shows without color too.
fn show_levels(chosen: Level) {
  var runs: List<Run> = [Run { text: "Level:" }]
  for level in Level.all {
    runs.push(Run { text: " " })
    runs.push(
      if level == chosen {
        Run { text: "‹{level.title}›", style: Style { bold: true, reverse: true } }
      } else {
        Run { text: " {level.title} " }
      }
    )
  }

  ui.styled_text(runs, wraps: false)
}

fn show_tally(state: App) {
  ui.row(gap: 4, () => {
    for (title, side) in [("Seeking", Side.seeker), ("Hiding", Side.hider)] {
      score = state.score(state.level, side)
      ui.label("{title}: won {score.won} of {score.played}")
    }
  })
}
