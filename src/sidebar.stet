// The column beside the board: the whistle, the tips, how far the round has gone, and what the
// marks mean.
import extra/term_ui as ui
import extra/tui { Run, Style }
import ./board { Picture }
import ./pages { Page }
import ./palette { Palette }
import ./round
import ./sight { Visibility }
import ./tips { Request, Tips }

pub const width = 27

pub fn show(palette: Palette, page: Page) {
  moves_left = round.turns - page.moves_made
  ui.column(width: :fixed(width), () => {
    ui.label(" {page.heading}", style: Style { bold: true })
    if page.is_whistle_used_up is some(is_used_up) { show_whistle(palette, is_used_up) }
    if page.tips is some(supply) { show_tips(palette, supply) } else { ui.label("") }
    ui.label(" {moves_left.with_noun("move", "moves")} until supper")
    ui.styled_text([
      Run { text: " {"■".repeat(moves_left)}", style: palette.moves_left },
      Run { text: "·".repeat(page.moves_made), style: Style { dim: true } },
    ])

    show_legend(palette, page.picture)
  })
}

// The key is here because the seeker's row of keys is full.
fn show_whistle(palette: Palette, is_used_up: Bool) {
  ui.styled_text([
    Run { text: " w", style: palette.key },
    Run { text: if is_used_up { " whistle: used up" } else { " whistle: ready" } },
  ])
}

fn show_tips(palette: Palette, supply: Tips) {
  ui.label(if supply.left is some(count) { " Tips left: {count}" } else { " Tips left: unlimited" })
  ui.styled_text([Run { text: " " }, Run { text: notice(supply.request), style: palette.notice }])
}

table notice(request: Request?) -> Str {
  none           => ""
  some(:waiting) => " A tip is on its way. "
  some(:given)   => " This is a tip. "
  some(:refused) => " No tips left. "
}

fn show_legend(palette: Palette, picture: Picture) {
  ui.column(padding: (0, 1), style: palette.backdrop, () => {
    ground_entry(palette, :plain, "in plain sight")
    ground_entry(palette, :feet, "only feet show")
    ground_entry(palette, :hidden, "out of sight")
    ui.label("")
    entry("███", Style { color: palette.sheet }, "sheet: hides all")
    entry("▚▚▚", Style { color: palette.towel }, "towel: shows feet")
    entry(board.feet_glyph, palette.feet, "the kid's or the dog's")
    ui.label("")
    if not picture.trail.is_empty() { entry(" → ", palette.trail, "the kid's route") }
    if not picture.risky.is_empty() { entry(" ! ", palette.risk, "one move from sight") }

    if not picture.shaded.is_empty() {
      entry("░░░", Style { color: palette.hidden_ground.shading }, "the kid could be here")
      ui.label("     ({picture.shaded.size.with_noun("square", "squares")})", style: Style {
        dim: true,
      })
    }
  })
}

fn ground_entry(palette: Palette, visibility: Visibility, meaning: Str) {
  entry(" {board.ground_mark(visibility)} ", board.ground_style(palette, visibility), meaning)
}

fn entry(mark: Str, style: Style, meaning: Str) {
  ui.styled_text(
    [Run { text: " " }, Run { text: mark, style }, Run { text: " {meaning}" }],
    wraps: false,
  )
}
