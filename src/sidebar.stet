// The column beside the board: the whistle, the tips, how far the round has gone, and what the
// marks mean.
import extra/term_ui as ui
import extra/tui { Color, Run, Style }
import ./board { Picture }
import ./round
import ./sight { Visibility }
import ./tips { Request, Tips }

pub const width = 27

// These show on both white and black, which a theme's own yellow and cyan may not.
const bar_color: Color = :numbered(136)
pub const key_style = Style { color: :numbered(30), bold: true }

pub const notice_style = Style { bold: true, reverse: true }

pub fn show(heading: Str, has_whistled: Bool?, tips: Tips?, moves_made: Int, picture: Picture) {
  ui.column(width: :fixed(width), () => {
    ui.label(" {heading}", style: Style { bold: true })
    if has_whistled is some(is_used_up) { show_whistle(is_used_up) }
    if tips is some(supply) { show_tips(supply) } else { ui.label("") }
    ui.label(" {(round.turns - moves_made).with_noun("move", "moves")} until supper")
    ui.styled_text([
      Run { text: " {"■".repeat(round.turns - moves_made)}", style: Style { color: bar_color } },
      Run { text: "·".repeat(moves_made), style: Style { dim: true } },
    ])

    show_legend(picture)
  })
}

// The key is here because the seeker's row of keys is full.
fn show_whistle(is_used_up: Bool) {
  ui.styled_text([
    Run { text: " w", style: key_style },
    Run { text: if is_used_up { " whistle: used up" } else { " whistle: ready" } },
  ])
}

fn show_tips(supply: Tips) {
  ui.label(if supply.left is some(count) { " Tips left: {count}" } else { " Tips left: unlimited" })
  ui.styled_text([Run { text: " " }, Run { text: notice(supply.request), style: notice_style }])
}

table notice(request: Request?) -> Str {
  none           => ""
  some(:waiting) => " A tip is on its way. "
  some(:given)   => " This is a tip. "
  some(:refused) => " No tips left. "
}

fn show_legend(picture: Picture) {
  ui.column(padding: (0, 1), style: board.backdrop, () => {
    ground_entry(:plain, "in plain sight")
    ground_entry(:feet, "only feet show")
    ground_entry(:hidden, "out of sight")
    ui.label("")
    entry("███", Style { color: board.sheet_color }, "sheet: hides all")
    entry("▚▚▚", Style { color: board.towel_color }, "towel: shows feet")
    entry(board.feet_glyph, board.feet_style, "the kid's or the dog's")
    ui.label("")
    if not picture.trail.is_empty() { entry(" → ", board.trail_style, "the kid's route") }
    if not picture.risky.is_empty() { entry(" ! ", board.risk_style, "one move from sight") }
    if not picture.shaded.is_empty() {
      entry("░░░", Style { color: board.shade_color(:hidden) }, "the kid could be here")
      ui.label("     ({picture.shaded.size.with_noun("square", "squares")})", style: Style {
        dim: true,
      })
    }
  })
}

fn ground_entry(visibility: Visibility, meaning: Str) {
  entry(" {board.ground_mark(visibility)} ", board.ground_style(visibility), meaning)
}

fn entry(mark: Str, style: Style, meaning: Str) {
  ui.styled_text(
    [Run { text: " " }, Run { text: mark, style }, Run { text: " {meaning}" }],
    wraps: false,
  )
}
